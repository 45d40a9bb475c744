li {
  position: relative;
  display: grid;
  grid-template-columns: 2rem minmax(0, 1fr) auto;
  column-gap: 0.7rem;
  padding-block: 0.45rem;
}

/* A thread joins each dot to the next. */
li:not(:last-child)::before {
  content: "";
  position: absolute;
  top: 50%;
  left: calc(1rem - 1px);
  height: 100%;
  border-left: 2px solid var(--border);
}

.dot {
  position: relative;
  display: grid;
  grid-row: span 2;
  place-self: center;
  place-items: center;
  width: 2rem;
  height: 2rem;
  border-radius: 50%;
  background: var(--heat, var(--card));
  color: var(--on-heat);
  font-weight: 700;
}

.missed { border: 2px dashed var(--input) }
small { color: var(--muted-foreground) }
.when, .delay { text-align: end; font-variant-numeric: tabular-nums }
