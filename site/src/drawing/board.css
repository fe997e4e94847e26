.sky { fill: #ffe7bf; }
.water { fill: var(--deep); }
.board { fill: #d9532c; stroke: #40250f; }
.hull { fill: #c99a62; stroke: #40250f; }
.mast { fill: none; stroke: #6d4526; stroke-width: 3; }
