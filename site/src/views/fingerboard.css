/* Sizes are in em, and the font follows the width, so the whole board scales as one. */
.fingerboard {
  display: grid;
  gap: 0.1em;
  width: 51em;
  margin-inline: auto;
  font-size: min(1.9cqw, 14.5px);
  user-select: none;
  -webkit-user-select: none;
}

.keys { display: flex; align-items: center; gap: 0.7em; }
.inner { padding-left: 2.35em; }
.bass { padding-inline: 4.7em; margin-top: 0.3em; }

.pad {
  display: flex;
  flex: none;
  align-items: center;
  justify-content: center;
  min-width: 0;
  min-height: 0;
  padding: 0;
  font-size: 1em;
  line-height: 1;
  cursor: pointer;
  touch-action: none;
  transition: translate 40ms;
}

.pad[aria-pressed="true"] { translate: 0 3px; --edge: 0; }

kbd { padding: 0; border: 0; background: none; box-shadow: none; color: inherit; font: inherit; }

.note-button {
  flex-direction: column;
  gap: 0.1em;
  width: 4em;
  height: 4em;
  border-radius: 50%;
  background: radial-gradient(circle at 36% 28%, #fffef9, #f0e7d3 55%, #cfc0a2);
  box-shadow: 0 var(--edge, 3px) 0 #7d705a;
  color: var(--ink);
}

.bass .note-button { background: radial-gradient(circle at 36% 28%, #f8ecc9, #e2cb94 55%, #b79a5c); }
.note-button kbd { font-size: 1.25em; font-weight: 800; }
.note-button span { font-size: 0.82em; font-weight: 700; }
.on-push { color: #a3350c; }
.on-pull { color: #075f6b; }
.pushing .on-pull, .pulling .on-push { opacity: 0.22; }

.keys .note-button[aria-pressed="true"] { background: #bdb196; }
.pushing .note-button[aria-pressed="true"] { background: var(--push); }
.pulling .note-button[aria-pressed="true"] { background: var(--pull); }

.lever {
  gap: 0.6em;
  width: 6em;
  height: 3em;
  border: 1.5px solid var(--tone);
  border-radius: 1.5em;
  color: var(--tone);
  font-weight: 700;
}

.lever kbd { font-weight: 400; }
.lever[aria-pressed="true"] { background: var(--tone); color: var(--ink); }
.lever.valve { flex: 1; margin-left: 0.7em; }

.keys .pad.lit { box-shadow: 0 0 0 0.15em var(--panel), 0 0 0 0.35em var(--tone), 0 0 1.6em 0.4em var(--tone); z-index: 1; }
.keys .note-button.lit[aria-pressed="false"] { background: color-mix(in srgb, var(--tone) 45%, white); }

/* A phone needs all of its width for the buttons. */
@media (width < 640px) {
  .fingerboard { width: 100%; gap: 6px; font-size: 13px; }
  .keys { gap: 0.6cqw; }
  .inner { padding-left: 4.55cqw; }
  .bass { padding-inline: 0; }
  .note-button { width: 8.5cqw; border-radius: 1.3em; }
  .note-button kbd { font-size: 1em; }
  .lever { width: 18cqw; height: 3.6em; }
  .lever kbd { display: none; }
}
