section { display: grid; grid-template-columns: minmax(0, 1fr); gap: 0.2rem; min-height: 12.5rem; }
section:has(header) { align-content: start; }
header { display: flex; flex-wrap: wrap; align-items: center; gap: 0.3rem 0.8rem; }
p { margin: 0; color: var(--muted-foreground); }
.waiting { place-self: center; text-align: center; }
.transport { display: flex; gap: 0.4rem; margin-left: auto; }
