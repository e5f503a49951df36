/* The field */

.stage {
  position: relative;
  align-self: start;
}

.canvases {
  position: relative;
  aspect-ratio: 960 / 600;
  overflow: hidden;
  border-radius: 14px;
  outline: none;
  box-shadow: 0 8px 24px rgb(0 0 0 / 0.4);
  cursor: crosshair;
  touch-action: none;
  user-select: none;
}

.canvases canvas {
  position: absolute;
  width: 100%;
  height: 100%;
}

.veil {
  position: absolute;
  inset: 0;
  display: grid;
  overflow: auto;
  padding: 0.75rem;
  border-radius: 14px;
  background: rgb(24 36 44 / 0.3);
}

.advice {
  grid-column: 1 / -1;
  min-height: 1.5em;
  color: var(--cream);
  font: italic 1.15rem / 1.3 var(--font-heading);
  text-align: center;
}
