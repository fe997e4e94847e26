@import "stet/look";

@palette { color: #0b7480; gray: warm }

:root {
  --font-heading: "Iowan Old Style", "Palatino Linotype", Palatino, Georgia, serif;
  --page-width: min(100% - 2rem, 72rem);
  --deep: #06303d;
}

body { background: light-dark(#fdf8ee, #151b1f); }

.banner {
  position: relative;
  isolation: isolate;
  overflow: hidden;
  min-height: max(150px, 9.4vw);
  background: linear-gradient(light-dark(#ffd9a0, #18243d), light-dark(#ffeccb, #6b4556));
}

.banner hgroup { width: var(--page-width); margin-inline: auto; padding-block: 1.5rem 2.2rem; }
.banner h1 { font-size: clamp(1.7rem, 5vw, 2.7rem); line-height: 1.1; }
.banner :is(h1, p) { color: light-dark(#123c47, #fff3df); }

@media (max-width: 860px) {
  .banner hgroup { padding-block: 1rem 5rem; }
}
