section { display: flex; flex-direction: column; gap: 0.85rem; }

header { display: flex; align-items: baseline; justify-content: space-between; }

.songs { display: grid; grid-template-columns: repeat(auto-fit, minmax(7.3rem, 1fr)); gap: 0.35rem; }
.songs [aria-pressed="true"] { border-color: var(--brass); background: #e3b55322; color: var(--brass); }

/* A message takes its room from the notes, so that it never moves the piano or scrolls the page. */
.sheet { display: flex; flex: 1; flex-direction: column; gap: 0.6rem; min-height: 15rem; contain: size; overflow-anchor: none; }

textarea {
  flex: 1;
  min-height: 4rem;
  max-height: none;
  padding: 0.6rem 0.7rem;
  background: #f5edd9;
  color: var(--ink);
  caret-color: var(--ink);
  font: 0.85rem / 1.65 ui-monospace, Menlo, Consolas, "Liberation Mono", monospace;
  field-sizing: fixed;
  resize: none;
}

textarea::placeholder { color: #6d6150; }

.undo { display: flex; align-items: center; justify-content: space-between; gap: 0.5rem; }
.undo p { margin: 0; color: var(--muted-foreground); }

.broken-slurs { min-height: 0; margin: 0; overflow-y: auto; color: #ffc2b5; }

.troubles {
  display: flex;
  flex-direction: column;
  gap: 0.5rem;
  min-height: 0;
  padding: 0.6rem 0.75rem;
  border: 1px solid #ff8d7a66;
  border-radius: 8px;
  background: #ff6a5018;
  overflow-wrap: anywhere;
}

.troubles p { margin: 0; color: #ffc2b5; }
.reasons { display: grid; gap: 0.5rem; overflow-y: auto; }
.offers { display: flex; flex-wrap: wrap; gap: 0.5rem; }
.offers:empty { display: none; }

#notation { display: grid; grid-template-columns: auto 1fr auto 1fr; align-items: baseline; gap: 0.15rem 0.6rem; margin: 0; font-size: 0.78rem; }
#notation div { display: flex; flex-wrap: wrap; grid-column: 1 / -1; align-items: baseline; gap: inherit; }
#notation .wide { grid-column: span 3; }
#notation dt { color: var(--brass); font-family: ui-monospace, monospace; }
#notation dd { margin: 0; color: var(--muted-foreground); white-space: nowrap; }

.manner { display: grid; grid-template-columns: 5rem 1fr; align-items: center; gap: 0.6rem; }
.manner .segmented { display: flex; width: 100%; }
.manner .segmented button { flex: 1; }
#tempo { outline: none; }
