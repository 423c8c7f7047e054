svg {
  display: block;
  width: 100%;
  max-width: none;
  cursor: grab;
  touch-action: none;
  user-select: none;
  -webkit-user-select: none;
}

svg.held { cursor: grabbing; }

.cloth { fill: #b8302a; }
.shaded .cloth { fill: #641217; }
.corner { fill: #f0d591; }
.shaded .corner { fill: #94702c; }
.tape { fill: none; stroke: #1b1211; stroke-width: 4.4; }
.diamond { stroke: #f5ead0; }

.case { stroke: #33080b; stroke-width: 1.5; }
.keyboard { fill: #170f0e; stroke: #a98238; stroke-width: 1.5; }
.inlay { fill: none; stroke: var(--brass); stroke-width: 1; }
.grille { stroke: var(--brass); stroke-width: 2; }
.stud { fill: #f6eedb; stroke: #8c7f66; }
.stud.down { fill: var(--tone, #8c7f66); stroke: var(--tone, #8c7f66); }

.strap { fill: none; stroke: #96602f; stroke-width: 9; stroke-linecap: round; }
.handle { fill: var(--tone, var(--brass)); }
.handle-arrows { fill: none; stroke: var(--ink); stroke-width: 2.2; stroke-linecap: round; stroke-linejoin: round; }

.rail { stroke: var(--line); stroke-width: 6; stroke-linecap: round; }
.air-left { stroke: var(--tone); }
.bead { fill: var(--tone, var(--brass)); }
.mark { fill: var(--air); }
.rail-end { fill: var(--muted-foreground); font-size: 16px; }

/* The readout moves below a narrow picture, so the space that's kept for it is cropped away. */
@container (width < 760px) {
  svg { width: 120%; margin-left: -20%; }
}

/* In a short window the picture shrinks, to keep the coach's chart in sight. */
@container (width >= 760px) {
  svg { width: clamp(32rem, (100dvh - 545px) * 900 / 284, 100%); margin-inline: auto; }
}
