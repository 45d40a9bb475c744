.diagram {
  position: relative;
  container-type: inline-size;
  overflow: clip;
  user-select: none;
}

/* The buttons are sized in the drawing's units, so that they scale with it. */
.wide { --unit: calc(100cqw / 1000) }
.tall { --unit: calc(100cqw / 460) }

svg { display: block; width: 100%; pointer-events: none }
.new-link { stroke: var(--chosen); stroke-width: 3; stroke-dasharray: 6 6 }

.proposal {
  fill: var(--proposed);
  font-size: 20px;
  font-weight: 700;
  text-anchor: middle;
  dominant-baseline: central;
}
