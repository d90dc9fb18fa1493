.page {
  display: grid;
  grid-template-rows: auto minmax(0, 1fr);
  gap: 12px;
  height: 100dvh;
  min-height: 480px;
  padding: 12px 20px 14px;
  background: var(--desk);
  color: var(--ink);
}

header { display: flex; align-items: center; justify-content: space-between; gap: 8px }

h1 { color: #26562f; margin: 0; font-size: 1.5rem; font-weight: 800 }

main {
  display: grid;
  grid-template: "stage panel" minmax(0, 1fr) "gallery panel" auto / minmax(0, 1fr) 440px;
  gap: 10px 14px;
}

.stage {
  grid-area: stage;
  position: relative;
  overflow: hidden;
  border-radius: 20px;
  background: var(--grass);
}

/* In a narrow window the picture stays at the top while the cards scroll, so a change can be watched. */
@media (max-width: 900px) and (orientation: portrait), (max-width: 760px) and (min-height: 521px) {
  .page { display: block; height: auto; min-height: 100dvh; padding: 6px 8px 16px }
  header { margin-bottom: 6px }
  main { display: flex; flex-direction: column; gap: 8px }
  .stage { position: sticky; top: 0; z-index: 1; height: min(100vw, 48svh) }

  /* A control that gets the focus is scrolled out from behind the picture. */
  main :global(:is(aside, .gallery) *) { scroll-margin-top: calc(min(100vw, 48svh) + 8px) }

  /* A refusal is said over the picture, if the tortoise's bubble has scrolled out of sight. */
  main :global(.refusing) { position: sticky; top: 6px; z-index: 2; pointer-events: none }
}

/* A phone on its side has no height to spare, so the examples go over the cards. */
@media (max-height: 520px) and (orientation: landscape) {
  .page { gap: 4px; min-height: 0; padding: 4px 8px 8px }
  main { grid-template: "stage gallery" auto "stage panel" minmax(0, 1fr) / minmax(0, 1fr) min(380px, 52vw); gap: 4px 8px }
}

@media (max-width: 600px) {
  h1 { font-size: 1.05rem; line-height: 1.15 }
}
