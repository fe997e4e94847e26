.model { fill: none; stroke: #ffb0e0; stroke-width: 2.5; }
.join { stroke: #fff8; stroke-width: 2; }
.point { fill: #fff; stroke: var(--deep); stroke-width: 2; }
.best { fill: #ffd04d; stroke: var(--deep); stroke-width: 2.5; }
.ceiling { stroke: #ffd04d; stroke-width: 1.5; stroke-dasharray: 8 6; }

@media (prefers-reduced-motion: no-preference) {
  .point { animation: land 0.4s ease-out; }
}

@keyframes land {
  from { r: 22px; opacity: 0; }
}
