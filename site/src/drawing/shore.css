.shore {
  position: absolute;
  inset: auto 0 0;
  z-index: -1;
  width: 100%;
  height: max(150px, 9.4vw);
}

.sun { fill: light-dark(#ffcb5c, #f0915a); }
.far-dune { fill: light-dark(#f3d39c, #4d4658); }
.dune { fill: light-dark(#e9bd78, #3c3a4d); }
.water { fill: light-dark(#159b9b, #0d5c69); }
.palm { fill: light-dark(#2f6b52, #14252d); }
.cloth { fill: #fffdf6; }
.wood { fill: #5a3620; }

.spar, .foam { fill: none; stroke-width: 2.2; stroke-linecap: round; }
.spar { stroke: #5a3620; }
.foam { stroke: #fff6; }

@media (prefers-reduced-motion: no-preference) {
  .rocking { animation: rock 2.6s ease-in-out infinite alternate; }
}

@keyframes rock {
  from { rotate: -2deg; }
  to { rotate: 1.5deg; }
}

/* A narrow screen shows the part that has the boats, under the title. */
@media (max-width: 860px) {
  .shore { inset: auto -130px 0 auto; width: 1000px; max-width: none; height: 94px; }
}
