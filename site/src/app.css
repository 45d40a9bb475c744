.app { max-width: 88rem; margin-inline: auto; padding: 0 1.5rem 2.5rem }

.masthead {
  display: flex;
  flex-wrap: wrap;
  gap: 0.3rem 1rem;
  align-items: center;
  justify-content: space-between;
  margin-bottom: 1rem;
  padding-block: 0.6rem;
  border-bottom: 3px double var(--input);
}

h1 { margin: 0; font-size: 1.4rem }

main { display: grid; grid-template-columns: minmax(0, 1fr) 22.5rem; gap: 1rem }
.alert { grid-column: 1 / -1; margin: 0 }
aside { display: grid }

@media (max-width: 1050px) {
  .app { padding-inline: 0.75rem }
  main { grid-template-columns: minmax(0, 1fr) }
}
