.frame { grid-area: figure; position: sticky; top: 1rem; align-self: start; }

.frame figure {
  overflow: hidden;
  margin: 0;
  border-radius: 14px;
  background: var(--deep);
  box-shadow: 0 8px 24px #06303d30;
}

/* A drawing that's pressed is fixed to the screen, and the page behind it keeps its room. */
.pinned { height: var(--height); }
.pinned figure { position: fixed; left: var(--left); top: var(--top); width: var(--width); }
html:has(.pinned) { overflow-anchor: none; }

/* This is where style.css gives a chapter just one column. */
@media (max-width: 860px) {
  .frame { position: static; }
}
