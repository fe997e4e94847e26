footer {
  display: grid;
  grid-template-columns: repeat(auto-fit, minmax(15rem, 1fr));
  gap: 1rem 2rem;
  width: var(--page-width);
  margin-inline: auto;
  padding-block: 1.5rem 2.5rem;
  border-top: 1px solid var(--border);
}

h2 { margin: 0 0 0.3rem; font-family: var(--font-heading); font-size: 1.1rem; }
p { color: var(--muted-foreground); font-size: 0.9rem; }
button { grid-column: 1 / -1; justify-self: start; }
