.hub {
  position: absolute;
  width: calc(46 * var(--unit));
  height: calc(46 * var(--unit));
  translate: -50% -50%;
  color: var(--night-muted);
  font-size: max(12.5px, calc(14.5 * var(--unit)));
  transition: color 0.3s;
}

.hub.lit { color: var(--news) }

.tile {
  display: grid;
  place-content: center;
  width: 100%;
  height: 100%;
  min-height: 0;
  border: 4px double;
  border-radius: 18%;
  background: var(--night);
  color: inherit;
  font-size: 1.3em;
  cursor: grab;
  touch-action: none;
}

.tile.selected { outline: 3px solid var(--chosen); outline-offset: 3px }

b {
  position: absolute;
  top: calc(100% + 0.3em);
  left: 50%;
  max-width: 10em;
  padding-inline: 0.4em;
  overflow: hidden;
  translate: -50%;
  border-radius: 0.3em;
  background: var(--night-raised);
  text-overflow: ellipsis;
  white-space: nowrap;
  pointer-events: none;
}
