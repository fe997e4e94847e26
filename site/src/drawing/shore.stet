// The picture at the top of the page: jangadas off the dunes of Ceará.

pub view Shore() {
  <svg class="shore" viewBox="0 0 1600 150" preserveAspectRatio="xMidYMax slice" aria-hidden="true">
    <circle class="sun" cx="1075" cy="88" r="50"/>
    <path
      class="far-dune"
      d="M1180 128 Q1290 84 1380 98 T1600 62 V128 Z M0 84 Q90 78 220 128 H0 Z"
    />
    <path class="dune" d="M1290 128 Q1420 92 1490 104 T1600 94 V128 Z"/>
    <Palm x={1392} size={1.0}/>
    <Palm x={1428} size={0.75}/>
    <Palm x={70} size={0.9}/>
    <rect class="water" y="122" width="1600" height="28"/>
    <Profile x={930} y={126} size={0.36} stripe="#1f8a8a"/>
    <Profile x={1030} y={131} size={0.62} stripe="#e9a820"/>
    <Profile x={1215} y={139} size={1.05} stripe="#d9532c"/>
    <path
      class="foam"
      d="M250 136 h60 m120 6 h40 m90 -9 h70 m110 9 h50 m120 -3 h44 m130 5 h60 m190 -8 h50"
    />
  </svg>
}

view Palm(x: Int, size: F64) {
  <g class="palm" transform="translate({x} 110) scale({size})">
    <path d="M-2 2 Q0 -36 -14 -62 L-11 -63 Q5 -36 3 2 Z"/>
    for angle in [-25, 15, 60, 120, 165, 205] {
      <path transform="translate(-12 -62) rotate({angle})" d="M0 0 Q-16 -11 -33 3 Q-16 -2 0 0"/>
    }
  </g>
}

// A jangada from the side, with the bent mast and the tall triangle that it's known by.
view Profile(x: Int, y: Int, size: F64, stripe: Literal) {
  <g transform="translate({x} {y}) scale({size})">
    <g class="rocking">
      <path class="cloth" d="M26 -16 Q34 -84 -12 -124 Q-30 -72 -70 -30 Z"/>
      <path fill={stripe} d="M23 -68 Q20 -79 15 -88 L-27 -90 Q-32 -80 -39 -70 Z"/>
      <path fill={stripe} d="M26 -55 L25 -61 L-43 -63 L-47 -57 Z"/>
      <path class="spar" d="M25 -4 L26 -16 Q34 -84 -12 -124 M26 -15 L-73 -30 M-44 -15 L-68 4"/>
      <path class="wood" d="M-56 -5 H38 Q52 -6 60 -12 Q54 2 36 3 H-54 Z"/>
      <path class="wood" d="M-42 -5 l2 -11 h6 l2 11 Z M-12 -5 l1 -9 h6 l2 9 Z"/>
      <circle class="wood" cx="-37" cy="-19" r="3"/>
      <circle class="wood" cx="-8" cy="-17" r="3"/>
    </g>
  </g>
}
