.tools { --gap: 0.25rem; }
.tools .primary { min-width: 9rem; margin-inline-end: auto; }
.setup { flex-wrap: nowrap; align-items: end; }
.setup :global(.slider) { flex: 1; }
:global(.stage) .clock { font-size: 36px; font-variant-numeric: tabular-nums; }

@media (max-width: 520px) {
  .tools { justify-content: space-between; }
  .tools .primary { width: 100%; }
}
