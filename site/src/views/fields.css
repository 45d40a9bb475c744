.schedule { display: grid; gap: 0.4rem }
.days { display: grid; grid-template-columns: repeat(7, minmax(0, 1fr)); gap: 0.25rem }
.days button { padding-inline: 0; color: var(--muted-foreground) }
.days [aria-pressed="true"] { background: var(--primary); color: var(--primary-foreground) }

.times {
  display: grid;
  grid-template-columns: minmax(0, 1fr) auto minmax(0, 1fr);
  gap: 0.5rem;
  align-items: center;
}
