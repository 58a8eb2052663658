.blueprint {
  display: grid;
  grid-template:
    "header header" auto
    "stage aside" minmax(0, 1fr)
    "ruler ruler" auto / minmax(0, 1fr) clamp(310px, 23vw, 400px);
  height: calc(100dvh - 24px);
  min-height: 600px;
  background: none;
  color: inherit;
  border: 1.5px solid var(--ink);
  outline: 1px solid var(--faint);
  outline-offset: 3px;
}

/* A roof of banknotes rises behind the header, and on off the top of the page. */
header {
  z-index: 1;
  background: #0f305ed0;
  grid-area: header;
  display: flex;
  align-items: center;
  justify-content: space-between;
  gap: 8px 20px;
  padding: 6px 16px 8px;
  border-bottom: 1px solid var(--soft);
}

hgroup {
  display: block;
}

h1 {
  margin: 0;
  font-size: 1.8rem;
}

hgroup p {
  margin: 0;
  color: var(--soft);
  font-size: 0.75rem;
}

.stage {
  grid-area: stage;
  padding: 6px 8px;
}

aside {
  grid-area: aside;
  display: flex;
  flex-direction: column;
  overflow-y: auto;
  border-left: 1px solid var(--soft);
  background: #0f305e88;
}

@media (max-width: 960px), (orientation: portrait) {
  .blueprint {
    grid-template: "header" "stage" "aside" "ruler" / minmax(0, 1fr);
    height: auto;
  }

  header {
    flex-wrap: wrap;
    padding-inline: 10px;
  }

  .stage {
    aspect-ratio: 1000 / 640;
    padding: 4px;
  }

  aside {
    border-top: 1px solid var(--soft);
    border-left: 0;
  }
}

@media (max-width: 640px) {
  .stage {
    aspect-ratio: 1.1;
  }

  .stage:has(:global(#week)) {
    aspect-ratio: 520 / 640;
  }
}
