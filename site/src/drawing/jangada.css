.jangada { pointer-events: none; }
.foam { fill: #ffffff26; }
.log { fill: #c99a62; stroke: #6d4526; stroke-width: 0.5; }
.log.darker { fill: #b9864f; }
.lashing { stroke: #6d4526; stroke-width: 1.2; stroke-dasharray: 4 1; }
.bench { fill: #84522d; }
.fitting { fill: #40250f; }
.spar { stroke: #40250f; stroke-width: 1.8; stroke-linecap: round; }
.shirt { fill: #2c5fa8; }
.hat { fill: #f3dc9a; stroke: #b08d42; stroke-width: 0.5; }
.cloth { fill: #fffaf0; stroke: #40250f55; stroke-width: 0.4; }

@media (prefers-reduced-motion: no-preference) {
  .flapping { animation: flap 0.22s ease-in-out infinite alternate; }
}

@keyframes flap {
  to { scale: -1 1; }
}
