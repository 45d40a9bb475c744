.person {
  position: absolute;
  width: calc(56 * var(--unit));
  height: calc(56 * var(--unit));
  translate: -50% -50%;
  font-size: max(12.5px, calc(14.5 * var(--unit)));
}

.face {
  display: grid;
  place-content: center;
  width: 100%;
  height: 100%;
  border: 2px solid var(--night-line);
  border-radius: 50%;
  background: var(--night-raised);
  color: var(--night-text);
  font: 700 1.6em var(--font-heading);
  transition: background-color 0.3s, box-shadow 0.3s;
}

.knows .face {
  border-color: #ffffffd0;
  background: var(--heat);
  color: var(--on-heat);
  box-shadow: 0 0 1.1em color-mix(in srgb, var(--heat) 70%, transparent);
}

.source .face { box-shadow: 0 0 0 0.25em #fdf0bd40, 0 0 0 0.55em #fdf0bd1c }

.face.selected { outline: 3px solid var(--chosen); outline-offset: 3px }

.face, .handle { cursor: grab; touch-action: none }

.handle {
  position: absolute;
  top: -0.5em;
  right: -0.6em;
  display: grid;
  place-content: center;
  width: 1.65em;
  height: 1.65em;
  min-height: 0;
  border: 1px solid var(--night-line);
  border-radius: 50%;
  background: var(--night-raised);
  color: var(--night-text);
  cursor: crosshair;
}

.handle:hover, .handle[aria-pressed="true"] { background: var(--chosen); color: var(--night) }

.label {
  position: absolute;
  top: calc(100% - 0.6em);
  left: 50%;
  display: grid;
  justify-items: center;
  translate: -50%;
  line-height: 1.3;
  pointer-events: none;
}

.label > * {
  max-width: 12em;
  padding-inline: 0.4em;
  overflow: hidden;
  border-radius: 1em;
  background: color-mix(in srgb, var(--night) 88%, transparent);
  text-overflow: ellipsis;
  white-space: nowrap;
}

.label .wait { background: var(--night-text); color: var(--night); font-size: 0.82em; font-weight: 700 }
.label .never { background: #ffb4ab }
.place { color: var(--night-muted); font-size: 0.82em }

.person:not(.knows) .wait:not(.never) { visibility: hidden }
.away .face { filter: brightness(0.6) }
.moon { position: absolute; top: -0.5em; left: -0.6em; color: var(--night-muted) }
