.selection { display: grid; gap: 0.25rem; }
.selection > button { justify-content: start; }
h3 { margin: 0 0 0.25rem; font: 600 1.05rem / 1.3 var(--font-heading); overflow-wrap: anywhere; }

.ways { display: flex; flex-wrap: wrap; gap: 0.35rem; margin-bottom: 0.25rem; }
.ways button { flex: auto; color: var(--tone, inherit); }
.ways button:last-child { flex-basis: 100%; }
.ways [aria-pressed="true"] { box-shadow: inset 0 0 0 2px var(--tone, var(--brass)); }
