.tools { --gap: 0.25rem; }
.tools .primary { min-width: 9rem; margin-inline-end: auto; }
.setup { align-items: end; column-gap: 1.25rem; }
.setup :global(.slider) { flex: 99 1 12rem; }
.setup :global(.row) { flex: auto; justify-content: space-between; }
.setup :global(.row label) { padding-block: 0.25rem; }
:global(.stage) .clock { font-size: 36px; font-variant-numeric: tabular-nums; }

@media (max-width: 520px) {
  .tools { justify-content: space-between; }
  .tools .primary { width: 100%; }
}
