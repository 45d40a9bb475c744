.stage {
  display: grid;
  grid-template: auto 1fr auto / minmax(0, 1fr);
  align-items: center;
  overflow: clip;
  border-radius: 16px;
  background: radial-gradient(#ffffff12 1px, transparent 1.5px) 0 0 / 22px 22px, var(--night);
  color: var(--night-text);
}

header, .legend { display: flex; flex-wrap: wrap; gap: 0.4rem 1rem; align-items: center }
header { justify-content: space-between; padding: 0.6rem 1rem }

.legend { order: 1; width: 100%; color: var(--night-muted); font-size: 0.8rem }
.legend span { display: flex; gap: 0.3rem; align-items: center }
.route::before { content: ""; width: 1.2rem; border-top: 3px solid var(--news) }
.suggested::before { border-color: var(--proposed) }

.hint { margin: 0 1rem 0.4rem; color: var(--night-muted); font-size: 0.8rem }
.urgent { color: var(--chosen); font-weight: 700 }

.adders { display: flex; gap: 0.4rem }
.adders button { background: var(--night-text); color: var(--night); font-weight: 600 }

/* At the top, the diagram stays still while a group's editor grows beside it. */
.picture { display: block; align-self: start; margin: 0; padding: 0 }
