/* --lit-ring comes from rules/sight.stet. The scroll is worked out from that and from
   rules/widths.stet, so nothing here may add to the width of a move. */
.chart { --graph: 3.6rem; display: flex; gap: 0.5rem; }

.axis {
  display: flex;
  flex-direction: column;
  justify-content: space-between;
  height: calc(var(--graph) + 0.8rem);
  color: var(--muted-foreground);
  font-size: 0.7rem;
}

ol {
  display: flex;
  flex: 1;
  min-width: 0;
  margin: 0;
  padding: 0.4rem var(--lit-ring);
  overflow-x: auto;
  list-style: none;
  scrollbar-width: thin;
}

li { position: relative; display: flex; flex: none; margin: 0; }
li.bar { box-shadow: -1px 0 0 #ffffff30; }

.step {
  position: relative;
  display: flex;
  flex-direction: column;
  align-items: center;
  gap: 0.15rem;
  padding: calc(var(--graph) + 0.2rem) 0 0.2rem;
  line-height: 1.25;
  white-space: nowrap;
}

.step[aria-current="true"] { z-index: 1; border-radius: 6px; background: #ffffff1a; box-shadow: 0 0 0 var(--lit-ring) var(--tone); }

/* This bar fills as the lit chord is played. */
.progress { position: absolute; inset: 0 auto 0 0; background: var(--tone); opacity: 0.25; }

button.step { cursor: pointer; }
button.step:hover { background: #ffffff12; }
button.step[aria-expanded="true"] { z-index: 1; border-radius: 6px; background: #e3b55322; box-shadow: 0 0 0 var(--lit-ring) var(--brass); }
.played > .step { opacity: 0.4; }
.rest { --tone: #8d8178; }

svg { position: absolute; top: 0; left: 0; width: 100%; height: var(--graph); overflow: visible; background: #0000002e; }
polygon { fill: var(--tone); opacity: 0.16; }
polyline { fill: none; stroke: var(--tone); stroke-width: 2.5; stroke-linecap: round; vector-effect: non-scaling-stroke; }
.valve polyline, .rest polyline { stroke-dasharray: 1 5; }

b { color: var(--tone); font-size: 0.72rem; }
small { color: var(--muted-foreground); font-size: 0.75rem; }
.caps { display: flex; gap: 2px; }

kbd {
  min-width: 1.6rem;
  padding: 0 0.35rem;
  border: 0;
  border-radius: 0.8rem;
  background: var(--tone);
  color: var(--ink);
  font: 700 0.82rem / 1.6rem var(--font-sans);
  text-align: center;
}

/* Any pin shows on the graph, and pinned keys are squared off too. */
.pinned { position: absolute; top: calc(var(--graph) - 1.05rem); display: flex; color: var(--brass); font-size: 0.85rem; }
.keyed kbd { border-radius: 0.25rem; }

/* The arc stops short of its box, so that two slurs that touch don't look like one. */
.slur { position: absolute; top: -0.35rem; z-index: 2; height: 1.1rem; pointer-events: none; }

.slur::before {
  content: "";
  position: absolute;
  inset: 0 0.5rem;
  border: solid var(--foreground);
  border-width: 2.5px 1px 0;
  border-radius: 3rem 3rem 0 0 / 1.1rem 1.1rem 0 0;
}

.slur.broken::before { border-style: dashed; border-color: #ff8d7a; }

@media (prefers-reduced-motion: no-preference) {
  .gliding { scroll-behavior: smooth; }
}
