.arrow { fill: var(--ink); filter: drop-shadow(0 1px 1.5px #03202acc); }
.arrow line { stroke: var(--ink); stroke-width: 5.5; }
.arrow.bold line { stroke-width: 10; }
.arrow.dashed line { stroke-width: 3.5; stroke-dasharray: 8 6; }

.handle {
  fill: var(--ink);
  fill-opacity: 0.2;
  stroke: var(--ink);
  stroke-width: 2;
  cursor: grab;
}

.handle:hover { fill-opacity: 0.45; }

.trade-wind path { fill: none; stroke: #cfeaec; stroke-width: 3; stroke-linecap: round; }

.breeze {
  stroke: var(--ink);
  stroke-width: 2;
  stroke-linecap: round;
  stroke-dasharray: 22 28;
  opacity: 0.55;
}

@media (prefers-reduced-motion: no-preference) {
  .breeze { animation: blow 0.8s linear infinite; }
}

@keyframes blow {
  to { stroke-dashoffset: -50; }
}
