.blueprint {
  display: grid;
  grid-template:
    "header header" auto
    "stage aside" minmax(0, 1fr)
    "ruler ruler" auto / minmax(0, 1fr) clamp(310px, 23vw, 400px);
  height: calc(100dvh - 24px);
  background: none;
  color: inherit;
  border: 1.5px solid var(--ink);
  outline: 1px solid var(--faint);
  outline-offset: 3px;
}

/* A roof of banknotes rises behind the header, and on off the top of the page. */
header {
  z-index: 1;
  background: #0f305ed0;
  grid-area: header;
  display: flex;
  align-items: center;
  justify-content: space-between;
  gap: 8px 20px;
  padding: 6px 16px 8px;
  border-bottom: 1px solid var(--soft);
}

hgroup {
  display: block;
}

h1 {
  margin: 0;
  font-size: 1.8rem;
}

hgroup p {
  margin: 0;
  color: var(--soft);
  font-size: 0.75rem;
}

.stage {
  grid-area: stage;
  padding: 6px 8px;
}

aside {
  grid-area: aside;
  display: flex;
  flex-direction: column;
  overflow-y: auto;
  border-left: 1px solid var(--soft);
  background: #0f305e88;
}

/* These scroll by themselves, so that reaching them never takes the story out of sight. */
.figures {
  min-height: 4rem;
  overflow-y: auto;
  border-top: 1px solid var(--faint);
}

/* A small, wide window keeps the story beside the drawing, and trims what's around them. */
@media /* small_wide */
  (orientation: landscape) and (min-width: 667px) and ((max-width: 960px) or (max-height: 624px)) {
  .blueprint {
    grid-template-columns: minmax(0, 1fr) clamp(250px, 33vw, 400px);
    height: calc(100dvh - 10px);
  }

  header {
    padding: 3px 8px;
  }

  h1 {
    font-size: 1.2rem;
  }

  hgroup p {
    font-size: 0.65rem;
  }

  .stage {
    padding: 2px;
  }

  /* In their usual corner, the zoom buttons would hide December. */
  .stage :global(.zoomable-buttons) {
    inset: 0 0 auto auto;
  }

  .stage :global(.zoomable-buttons button) {
    width: 26px;
    height: 26px;
    min-height: 0;
    padding: 0;
  }
}

@media /* phone_on_side */
  (orientation: landscape) and (min-width: 667px) and (max-width: 960px) and (max-height: 450px) {
  hgroup p {
    display: none;
  }
}

@media /* upright */ (width < 667px), (orientation: portrait) {
  .blueprint {
    grid-template: "header" "stage" "aside" "ruler" / minmax(0, 1fr);
    height: auto;
    min-height: 600px;
  }

  header {
    flex-wrap: wrap;
    padding-inline: 10px;
  }

  .stage {
    aspect-ratio: 1000 / 640;
    padding: 4px;
  }

  aside {
    border-top: 1px solid var(--soft);
    border-left: 0;
  }

  /* While the pad is open, the drawing stays at the top, and the panels scroll under it. */
  .giving {
    display: block;
  }

  .giving .stage {
    position: sticky;
    top: 0;
    z-index: 1;
    width: 100%;
    max-height: 50dvh;
    overflow: clip;
    border-bottom: 1px solid var(--soft);
    background: var(--paper);
  }
}

@media /* phone */ (max-width: 640px) {
  .stage {
    aspect-ratio: 1.1;
  }

  .stage:has(:global(#week)) {
    aspect-ratio: 520 / 640;
  }
}
