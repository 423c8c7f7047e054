section { overflow-anchor: none; }

/* It keeps room for a chart and a header even when it has none, or it would move the piano. */
#plan { display: grid; grid-template-columns: minmax(0, 1fr); gap: 0.2rem; min-height: 11.6rem; }
#plan:has(header) { align-content: start; }
header { display: flex; flex-wrap: wrap; align-items: center; gap: 0.3rem 0.8rem; }
p { margin: 0; color: var(--muted-foreground); }
.waiting { place-self: center; text-align: center; }
.transport { display: flex; gap: 0.4rem; margin-left: auto; }
.choices { display: flex; flex-wrap: wrap; align-items: center; justify-content: space-between; gap: 0.4rem; }
.pins { display: flex; gap: 0.4rem; }

/* The header can take two lines, and then three. */
@media (width < 1260px) {
  #plan { min-height: 13.6rem; }
}

@media (width < 600px) {
  #plan { min-height: 15.25rem; }
  .choices > *, .choices button { flex: auto; }
}
