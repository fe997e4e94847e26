.shallows { fill: #35b5a9; }
.sand { fill: #f3d9a4; stroke: #fffc; stroke-width: 5; }
.palm { fill: #2f7a52; }
:is(.scale, .current) path { fill: none; stroke: var(--deep); stroke-width: 3; }
:global(.stage) :is(.scale, .current) text { fill: var(--deep); stroke: none; }
.stream { fill: none; stroke: #9fe8ff55; stroke-width: 3; stroke-linecap: round; }
.no-go { fill: #04202e55; }
.layline { fill: none; stroke: #ffd04dbb; stroke-width: 1.5; stroke-dasharray: 8 6; }
.leg { stroke: #fff; stroke-width: 3.5; stroke-linecap: round; }
.leg.too-close { stroke: #ff9b73; stroke-dasharray: 3 9; }

.trail {
  fill: none;
  stroke: var(--ink);
  stroke-width: 9;
  stroke-linejoin: round;
  opacity: 0.55;
  pointer-events: none;
}
