h3 { margin: 0; font-family: var(--font-heading); font-size: 1.2rem; }

.goals { display: grid; gap: 0.5rem; margin: 0; padding: 0; list-style: none; }
li { display: grid; grid-template-columns: auto 1fr; gap: 0.6rem; margin: 0; }
li :global(svg) { width: 1.25rem; height: 1.5rem; color: var(--input); }

.done :global(svg) { color: var(--success); }
.done span { color: var(--muted-foreground); }

q {
  display: block;
  color: light-dark(#a53c17, #ffb38f);
  font-family: var(--font-heading);
  font-size: 1.05rem;
  font-style: italic;
  line-height: 1.3;
}
