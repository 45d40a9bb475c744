.app { max-width: 88rem; margin-inline: auto; padding: 0 1.5rem 2.5rem }

.masthead {
  display: flex;
  flex-wrap: wrap;
  gap: 0.3rem 1rem;
  align-items: center;
  justify-content: space-between;
  margin-bottom: 1rem;
  padding-block: 0.6rem;
  border-bottom: 3px double var(--input);
}

h1 { margin: 0; font-size: 1.4rem }

main { display: grid; grid-template-columns: minmax(0, 1fr) 22.5rem; gap: 1rem }
.alert { grid-column: 1 / -1; margin: 0 }
aside { display: grid }

/* A large team's diagram is taller than the window, so an editor stays in view beside it. It slides
   within the aside, which ends where the diagram does. If the aside itself were sticky, Chromium
   would let it slide on down over the suggestions. */
@media (width > 1050px) {
  .editing > :global(.panel) {
    position: sticky;
    top: 1rem;
    align-self: start;
    max-height: calc(100dvh - 2rem);
    overflow-y: auto;
  }
}

@media (max-width: 1050px) {
  .app { padding-inline: 0.75rem }
  main { grid-template-columns: minmax(0, 1fr) }

  /* With no room beside the diagram, an editor is a sheet that the page scrolls behind. */
  .editing {
    position: fixed;
    inset: auto 0 0 auto;
    z-index: 5;
    width: min(100%, 26rem);
    max-height: 60dvh;
    overflow-y: auto;
    border-radius: 16px 16px 0 0;
    background: var(--card);
    box-shadow: 0 -4px 30px #0006;
  }
}

@media (max-width: 700px) {
  .masthead { flex-wrap: nowrap; gap: 0 }
  h1 { font-size: 1.05rem; line-height: 1.1 }
}
