.cloth { position: relative; height: 100%; min-height: 0; overflow: hidden; background: var(--cotton) }

canvas { position: absolute; width: 100%; height: 100%; touch-action: none; cursor: crosshair }
canvas.movable { cursor: grab }
canvas:focus-visible { outline-offset: -2px }

/* The weave lies over the ink, as it does in real cloth. */
.cloth::after {
  content: "";
  position: absolute;
  inset: 0;
  pointer-events: none;
  background:
    repeating-linear-gradient(0deg, rgb(255 250 235 / 0.09) 0 1px, transparent 1px 3px),
    repeating-linear-gradient(90deg, rgb(110 85 40 / 0.05) 0 1px, transparent 1px 3px);
  box-shadow: inset 0 0 28px rgb(70 50 20 / 0.14);
}

.hint {
  position: absolute;
  z-index: 1;
  inset: 0.75rem 0 auto;
  width: fit-content;
  max-width: 94%;
  margin: auto;
  padding: 0.4rem 1rem;
  border-radius: 1rem;
  text-align: center;
  background: var(--paper);
  box-shadow: var(--lift);
  pointer-events: none;
}

.zoom {
  position: absolute;
  z-index: 1;
  inset: auto 0.75rem 0.75rem auto;
  display: flex;
  border-radius: var(--radius);
  background: var(--paper);
  box-shadow: var(--lift);
}
