@import "stet/look";

@palette { color: #e3b553; gray: warm }

:root {
  --font-heading: "Iowan Old Style", "Palatino Linotype", Palatino, "Liberation Serif", Georgia, serif;
  --push: #ff9a62;
  --pull: #58d0d8;
  --air: #d9ccff;
  --brass: #e3b553;
  --ink: #20150f;
  --panel: #211a17;
  --line: #ffffff1c;
  color-scheme: dark;
}

html, body { background: #14100e; }

/* Whatever is about a push, a pull or the air valve takes its color from --tone. */
.push { --tone: var(--push); }
.pull { --tone: var(--pull); }
.valve { --tone: var(--air); }

main {
  display: grid;
  grid-template-columns: minmax(0, 1fr);
  align-content: start;
  gap: 0.75rem;
  max-width: 88rem;
  margin-inline: auto;
  padding: 0.75rem 1.25rem;
  background: none;
}

main > header { display: flex; flex-wrap: wrap; align-items: center; justify-content: space-between; gap: 0.5rem; }
h1 { margin: 0; font-size: 1.7rem; font-weight: 600; }
h2 { margin: 0; font: 600 1.35rem / 1.3 var(--font-heading); }
h1 span { color: var(--tone); font-style: italic; }

main > section { padding: 0.9rem 1.1rem; border: 1px solid var(--line); border-radius: 14px; background: var(--panel); }

#instrument {
  container-type: inline-size;
  outline: none;
  background: radial-gradient(ellipse 60% 60% at 50% 28%, #4a3526, transparent), var(--panel);
}

.stage { position: relative; }

@media (width >= 1100px) {
  main { grid-template-columns: minmax(0, 1fr) 22rem; grid-template-rows: auto auto 1fr; }
  main > header { grid-column: 1 / -1; }
  #instrument, #coach { grid-column: 1; }
  #editor { grid-area: 2 / 2 / 4; }
}

@media (width < 600px) {
  main { padding: 0.5rem; }
  main > section { padding: 0.7rem 0.5rem; }
  h1 { font-size: 1.4rem; }
}
