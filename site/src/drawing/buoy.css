.flag { fill: #ff6a3d; stroke: #fff; stroke-width: 2; stroke-linejoin: round; }
