.question, .asked {
  display: flex;
  flex-wrap: wrap;
  gap: 0.4rem 0.45rem;
  align-items: baseline;
}

.question {
  grid-column: 1 / -1;
  font: 1.3rem / 1.4 var(--font-heading);
}

select, .asked :global(input) {
  width: auto;
  max-width: 14rem;
  background-color: var(--card);
  color: var(--primary-text);
  font: 600 1rem var(--font-sans);
}

/* The answer has a line to itself, so that nothing below moves when its length changes. */
.answer { flex-basis: 100%; margin: 0; font-size: 2rem; line-height: 1.2 }
strong { color: var(--destructive); white-space: nowrap }
small { color: var(--muted-foreground); font-size: 1.15rem; line-height: 1 }

@media (max-width: 700px) {
  .question { font-size: 1.1rem }
  .answer { min-height: 2.4em; font-size: 1.4rem }
  small { display: block; margin-top: 0.3rem; font-size: 1rem }
}
