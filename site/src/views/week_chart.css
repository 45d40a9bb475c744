.chart { position: relative; grid-column: 2; margin-top: 1.6rem }

svg { display: block; width: 100%; height: 9.5rem }
polygon { fill: var(--heat); shape-rendering: crispEdges }
.veil { fill: var(--card); opacity: 0.5 }

.compared {
  fill: none;
  stroke: var(--compared);
  stroke-width: 3;
  stroke-linejoin: round;
  vector-effect: non-scaling-stroke;
}

.gridline { position: absolute; inset-inline: 0; border-top: 1px solid var(--border) }
.gridline span { position: absolute; right: calc(100% + 0.5rem); translate: 0 -50%; color: var(--muted-foreground) }

.picker { position: relative; cursor: crosshair; touch-action: pan-y; user-select: none }

/* A faint line marks each midnight. */
.picker::after {
  content: "";
  position: absolute;
  inset: 0;
  background: linear-gradient(to right, #8885 1px, transparent 1px) 0 0 / calc(100% / 7) 100%;
  pointer-events: none;
}

.marker, .point, .reading { position: absolute; z-index: 1; pointer-events: none }
.marker { inset-block: -2px; width: 2px; translate: -50%; background: var(--foreground) }

.point {
  width: 11px;
  height: 11px;
  translate: -50% 50%;
  border-radius: 50%;
  background: var(--foreground);
}

.reading {
  bottom: calc(100% + 2px);
  padding: 0.1rem 0.5rem;
  border-radius: 1rem;
  background: var(--foreground);
  color: var(--background);
  font-weight: 600;
  white-space: nowrap;
}
