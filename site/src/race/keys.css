.turn { fill: var(--deep); stroke: #fff; stroke-width: 3.5; cursor: grab; outline: none; }
.turn.selected { fill: #ff6a3d; }
.mark { fill: transparent; cursor: grab; outline: none; }
:is(.turn, .mark):is(:hover, :focus-visible) { stroke: #ffd04d; stroke-width: 6; }
