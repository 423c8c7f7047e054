/* It keeps room for a chart and a header even when it has none, or it would move the piano. */
section { display: grid; grid-template-columns: minmax(0, 1fr); gap: 0.2rem; min-height: 13.5rem; overflow-anchor: none; }
section:has(header) { align-content: start; }
header { display: flex; flex-wrap: wrap; align-items: center; gap: 0.3rem 0.8rem; }
p { margin: 0; color: var(--muted-foreground); }
.waiting { place-self: center; text-align: center; }
.transport { display: flex; gap: 0.4rem; margin-left: auto; }

/* The header can take two lines, and then three. */
@media (width < 1260px) {
  section { min-height: 15.5rem; }
}

@media (width < 600px) {
  section { min-height: 16.75rem; }
}
