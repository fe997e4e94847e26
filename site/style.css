@import "stet/look";

@palette { color: #0b7480; gray: warm }

:root {
  --font-heading: "Iowan Old Style", "Palatino Linotype", Palatino, Georgia, serif;
  --page-width: min(100% - 2rem, 76rem);
  --font-size: 1rem;
  --background: light-dark(#fdf8ee, #151b1f);
  --deep: #06303d;
}

.banner {
  position: relative;
  isolation: isolate;
  overflow: hidden;
  min-height: max(150px, 9.4vw);
  background: linear-gradient(light-dark(#ffd9a0, #18243d), light-dark(#ffeccb, #6b4556));
}

.banner hgroup { width: var(--page-width); margin-inline: auto; padding-block: 1.5rem 2.2rem; }
.banner h1 { font-size: clamp(1.7rem, 5vw, 2.7rem); line-height: 1.1; }
.banner :is(h1, p) { color: light-dark(#123c47, #fff3df); }

main { width: var(--page-width); margin: 0 auto; padding: 0.5rem 0 2rem; outline: none; }

[role="tab"] { gap: 0.5rem; font-weight: 600; }

.numeral {
  display: grid;
  place-items: center;
  width: 1.5rem;
  height: 1.5rem;
  border-radius: 50%;
  background: var(--accent);
  font-size: 0.85rem;
}

[aria-selected="true"] .numeral { background: var(--primary); color: var(--primary-foreground); }

/* The drawing is as wide as it can be while it fits under the banner, and stays in view. */
.chapter {
  display: grid;
  grid-template:
    "figure intro" auto
    "figure panel" auto
    "figure coach" 1fr
    / clamp(46%, (100vh - 300px) * 1.2, 55%) minmax(0, 1fr);
  gap: 1rem 2rem;
  padding-top: 1rem;
}

.intro { grid-area: intro; display: grid; gap: 0.5rem; }
.intro h2 { margin: 0; font-family: var(--font-heading); font-size: 1.75rem; line-height: 1.15; }
.panel { grid-area: panel; display: flex; flex-direction: column; gap: 1rem; }
.panel details { margin: -0.75rem 0 0; }
.panel details > button { margin-top: 0.75rem; }
.panel table { font-size: 0.9rem; white-space: nowrap; }
.coach { grid-area: coach; display: grid; gap: 0.75rem; place-content: start; place-items: start; }
.sliders { display: grid; grid-template-columns: repeat(auto-fit, minmax(12rem, 1fr)); gap: 0.5rem 1.5rem; }

.switches { display: grid; gap: 0.25rem; }

.callout {
  padding: 0.65rem 0.9rem;
  border-radius: 10px;
  background: light-dark(#e0f1ec, #16343a);
}

.callout.result { background: light-dark(#ffe9b3, #463714); }
.callout strong { display: block; font-family: var(--font-heading); font-size: 1.4rem; }

.readings {
  display: grid;
  grid-template-columns: repeat(4, 1fr);
  gap: 0.5rem;
  margin: 0;
  padding: 0.75rem 1rem;
}

.ink-plain { --ink: #fff; }
.ink-motion { --ink: #ffd04d; }
.ink-felt { --ink: #ffb0e0; }
.ink-drive { --ink: #b4f56b; }
.ink-slip { --ink: #ff9b73; }

/* These are shared by the drawings. */
.shading { fill: #ffffff14; }
.grid { fill: none; stroke: #ffffff30; stroke-width: 1.2; }
.guide { fill: none; stroke: #ffffff99; stroke-width: 1.5; stroke-dasharray: 5 5; }

.stage text {
  fill: var(--ink, #cfeaec);
  stroke: #083f4fcc;
  stroke-width: 4;
  stroke-linejoin: round;
  paint-order: stroke;
  dominant-baseline: central;
  font-size: 18px;
  font-weight: 600;
  pointer-events: none;
}

.stage text.faint { stroke: none; font-weight: 400; opacity: 0.8; }

@media (max-width: 860px) {
  .banner hgroup { padding-block: 1rem 5rem; }
  .chapter { grid-template: "intro" "figure" "panel" "coach" 1fr / minmax(0, 1fr); }
}

@media (max-width: 520px) {
  .stage text { font-size: 24px; }
  [role="tablist"] { gap: 0; }
  [role="tab"] { flex: 1; flex-direction: column; gap: 0.2rem; height: auto; padding: 0.4rem 0; font-size: 0.75rem; }
}
