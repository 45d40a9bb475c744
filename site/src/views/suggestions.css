.segmented { display: grid; grid-template-columns: minmax(0, 1fr) auto; width: 100% }
.segmented span { overflow: hidden; text-overflow: ellipsis; white-space: nowrap }

ul { display: grid; gap: 0.55rem }
.stale { opacity: 0.45; transition: opacity 0.2s 0.2s }

li {
  position: relative;
  display: grid;
  grid-template-columns: minmax(0, 1fr) auto;
  gap: 0.2rem 0.5rem;
  padding: 0.65rem 0.8rem;
  border: 1px solid var(--border);
  border-radius: 12px;
}

li.shown { border-color: var(--success-mark); background: var(--success-soft) }

.title { display: flex; gap: 0.45rem; align-items: center; justify-content: start; text-align: start }

/* The whole card previews its link, apart from the button that adds it. */
.title { position: static }
.title::after { content: ""; position: absolute; inset: 0 }
.add { position: relative }

li small { grid-column: 1 / -1; color: var(--muted-foreground) }
.gain { display: flex; justify-content: space-between; font-variant-numeric: tabular-nums }
