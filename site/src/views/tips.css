footer {
  display: grid;
  grid-column: 1 / -1;
  grid-template-columns: repeat(auto-fit, minmax(16rem, 1fr));
  gap: 1rem 2.5rem;
  padding: 0.75rem 1.1rem 1rem;
}

h2 { color: var(--brass); font-size: 1.1rem; }
p { margin: 0.2rem 0 0; color: var(--muted-foreground); }
