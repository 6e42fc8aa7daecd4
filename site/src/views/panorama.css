.panorama {
  position: relative;
  display: flex;
  flex: 1 0 auto;
  gap: 3px;
  overflow: hidden;
  border-radius: 14px;
  user-select: none;
}

figure {
  position: relative;
  flex: 1;
  margin: 0;
}

canvas {
  position: absolute;
  width: 100%;
  height: 100%;
  cursor: crosshair;
  touch-action: manipulation;
}

figcaption {
  position: absolute;
  z-index: 1;
  top: 20px;
  left: 16px;
  margin: 0;
  color: white;
  font: italic 1.4rem var(--font-heading);
  pointer-events: none;
}

/* This lies over the sky, so that a trial never moves the tower. */
.trial {
  position: absolute;
  z-index: 2;
  inset: 0 0 auto;
  pointer-events: none;
}

.trial.under-tabs {
  top: 40px;
}

.trial p {
  margin: 0;
  background: var(--paper);
  color: var(--night);
  font-size: 0.82rem;
  font-weight: 600;
  line-height: 20px;
  text-align: center;
}
