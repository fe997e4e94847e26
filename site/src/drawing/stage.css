.stage {
  display: block;
  width: 100%;
  height: auto;
  background: radial-gradient(circle at 50% 75%, #0f8188, #0a5468 85%);
  touch-action: pan-y pinch-zoom;
  user-select: none;
}
