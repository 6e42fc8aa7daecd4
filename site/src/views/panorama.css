.panorama {
  display: flex;
  flex: 1 0 auto;
  gap: 3px;
  overflow: hidden;
  border-radius: 14px;
  user-select: none;
}

figure {
  position: relative;
  flex: 1;
  margin: 0;
}

canvas {
  position: absolute;
  width: 100%;
  height: 100%;
  cursor: crosshair;
  touch-action: pan-y;
}

figcaption {
  position: absolute;
  z-index: 1;
  top: 10px;
  left: 16px;
  margin: 0;
  color: white;
  font: italic 1.4rem var(--font-heading);
  pointer-events: none;
}
