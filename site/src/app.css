main {
  /* The page narrows on a short screen, so that the window and its buttons fit without scrolling. */
  max-width: max(68rem, (100dvh - 13.5rem) * 1.62 + 25rem);
  margin: 0 auto;
  padding: 0.8rem 1.2rem;
  background: none;
  color: var(--paper);
}

header { display: flex; flex-wrap: wrap; align-items: center; gap: 0.5rem; margin-bottom: 1.1rem }
h1 { margin: 0 auto 0 0; font: 700 1.75rem/1.1 var(--font-heading); color: var(--gold) }
h1 i { font-weight: 400; color: var(--paper) }

.shop { display: grid; grid-template-columns: minmax(0, 1fr) 21.5rem; align-items: start; gap: 1.2rem }

@media (max-width: 960px) {
  main { padding: 0.6rem }
  h1 { font-size: 1.2rem }
  .shop { grid-template-columns: minmax(0, min(100%, 155svh)); justify-content: center }
}

/* On a phone, Sunday's window stays in sight while its card is scrolled to the furniture. */
@media (max-width: 600px) and (orientation: portrait) {
  .sunday { display: block }
  .sunday section { display: contents }
  .sunday :global(#stage) { position: sticky; top: 0; z-index: 1 }
  .sunday :global(.memo) { margin-top: 1.2rem }
}
