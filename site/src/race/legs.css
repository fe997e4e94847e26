/* All six columns fit a phone, so that the clock needs no scrolling to. */
@media (max-width: 520px) {
  details :global(table :is(th, td)) { padding-inline: 0.3rem; }
}
