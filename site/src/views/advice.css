/* Its height is fixed, so that new words never move the buttons below it. */
p { height: 1.5em; margin: 0 0 0.55rem; font: 1.15rem / 1.4 var(--font-heading); text-align: center; }
b { color: var(--tone, inherit); }
strong { color: var(--brass); }

@container (width < 760px) {
  p { height: 2.8em; font-size: 1rem; }
}
