.readout {
  position: absolute;
  inset: 0 auto 0 0.25rem;
  display: grid;
  align-content: center;
  gap: 0.9rem;
  width: 6.5rem;
  margin: 0;
  pointer-events: none;
}

dt { color: var(--muted-foreground); font-size: 0.7rem; letter-spacing: 0.1em; text-transform: uppercase; }
dd { margin: 0; font: 1.3rem / 1.3 var(--font-heading); font-variant-numeric: lining-nums tabular-nums; }
#sounding { color: var(--tone, inherit); white-space: nowrap; }
.gauge { display: block; width: 4.5rem; height: 4px; border-radius: 2px; background: var(--line); }
.gauge span { display: block; height: 100%; border-radius: inherit; background: var(--tone); }

@container (width < 760px) {
  .readout { position: static; grid-template-columns: 2fr 1fr 1fr; width: auto; margin-bottom: 0.6rem; }
  dd { font-size: 1rem; }
}
