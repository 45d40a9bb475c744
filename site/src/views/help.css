.help {
  display: grid;
  grid-template-columns: repeat(auto-fit, minmax(16rem, 1fr));
  gap: 1rem 2.5rem;
  margin-top: 1.75rem;
  padding-top: 1rem;
  border-top: 3px double var(--input);
}

h2 { margin: 0 0 0.25rem; font: 700 1.05rem var(--font-heading) }
p { margin: 0; color: var(--muted-foreground) }
