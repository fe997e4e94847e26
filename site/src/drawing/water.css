.wavelet { fill: none; stroke: #ffffff24; stroke-width: 1.6; stroke-linecap: round; }
