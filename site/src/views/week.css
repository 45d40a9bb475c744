/* Green is kept for a gain, so the line for life without a link is gray. */
.week { --compared: var(--success-mark) }
.without { --compared: var(--input) }

.worst-times { display: grid; grid-column: 3 / -1; gap: 0.4rem; margin-left: 0.5rem }
.worst-times button { justify-content: start }
.swatch { flex: none; width: 0.7rem; height: 0.7rem; border-radius: 50%; background: var(--heat) }

.has-line::before {
  content: "";
  display: inline-block;
  width: 1.6rem;
  margin-right: 0.4rem;
  border-top: 3px solid var(--compared);
  vertical-align: middle;
}

.strips {
  display: grid;
  grid-template-columns: minmax(4.6rem, max-content) minmax(0, 1fr) repeat(3, 4.9rem);
  gap: 3px 0.5rem;
  align-items: center;
  font-size: 0.82rem;
}

.strip-row { display: contents }
.current > * { font-weight: 700 }
.partial svg { opacity: 0.35 }

small { color: var(--muted-foreground); font-size: inherit }
.name { grid-column: 1; overflow: hidden; text-align: end; text-overflow: ellipsis; white-space: nowrap }

/* Each name keeps room to be bold, so that the strip doesn't move when its row is pressed. */
button.name { max-width: 15vw }
button.name::after { content: attr(data-name); display: block; height: 0; font-weight: 700; visibility: hidden }

.figure { text-align: end; font-variant-numeric: tabular-nums; white-space: nowrap }
.days { display: grid; grid-template-columns: repeat(7, minmax(0, 1fr)); text-align: center }

svg { display: block; width: 100%; height: 1.25rem; border-radius: 3px }
rect { fill: var(--heat); shape-rendering: crispEdges }

.legend {
  display: flex;
  flex-wrap: wrap;
  gap: 0.4rem 1rem;
  align-items: center;
  justify-content: space-between;
  color: var(--muted-foreground);
  font-size: 0.8rem;
}

.scale { display: flex }
.scale span { width: 2.1rem; border-top: 0.5rem solid var(--heat) }

@media (max-width: 700px) {
  .strips { grid-template-columns: 2.4rem minmax(0, 1fr) 3.4rem 3.6rem; gap: 3px 0.3rem; font-size: 0.66rem }
  .worst-times { grid-column: 1 / -1; order: 1; margin: 0.6rem 0 0 }
  .week > header { display: grid; grid-template: auto 1.3rem / minmax(0, 1fr) }
  .average { display: none }
  small.name { visibility: hidden }
}
