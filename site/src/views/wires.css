.wire { color: var(--night-line); transition: color 0.3s }
.wire.lit { color: var(--news) }
.wire.proposed { color: var(--proposed); opacity: 0.6 }

.line { fill: none; stroke: currentColor; stroke-width: 2.5; stroke-linecap: round }
.meeting .line { stroke-dasharray: 12 9 }
.note .line { stroke-width: 3.5; stroke-dasharray: 0.1 8 }
.arrow { fill: currentColor }
.mark { fill: none; stroke: var(--proposed); stroke-width: 16; opacity: 0.45 }

.listens .line { stroke-width: 1 }
.note.listens .line { stroke-width: 2 }
.listens .arrow { fill: var(--night); stroke: currentColor; stroke-width: 1.5 }

.link-button {
  position: absolute;
  display: grid;
  place-content: center;
  width: calc(28 * var(--unit));
  height: calc(28 * var(--unit));
  min-height: 0;
  translate: -50% -50%;
  border: 1.5px solid var(--night-line);
  border-radius: 50%;
  background: var(--night);
  color: var(--night-muted);
  font-size: calc(13 * var(--unit));
  transition: color 0.3s, border-color 0.3s;
}

.link-button.lit { border-color: var(--news); color: var(--news) }
.link-button.selected { border-color: var(--chosen); background: var(--chosen); color: var(--night) }
