#story {
  --note-size: clamp(1.15rem, 1.45vw, 1.6rem);
  flex: 1 0 auto;
}

blockquote {
  margin: 0;
  padding: 0;
  border: 0;
  color: var(--pencil);
  font-size: var(--note-size);
}

.preface {
  color: var(--violet);
}

#story .hint {
  margin-top: auto;
  color: var(--soft);
  font-style: italic;
}

/* A finger on a house brings up its story. If that shortened a page that's scrolled to its foot,
   the house would slide from under the finger. */
@media /* tablet */ (width > 640px) and ((width < 667px) or (orientation: portrait)) {
  :global(main:has(#street)) #story {
    min-height: 12rem;
  }
}

/* The panels below stay still while the story changes. */
@media /* phone */ (max-width: 640px) {
  #story {
    min-height: 13.5rem;
  }

  :global(main:not(.giving)) #story.redrawn {
    min-height: 17.5rem;
  }
}

@media /* small_wide */
  (orientation: landscape) and (min-width: 667px) and ((max-width: 960px) or (max-height: 624px)) {
  #story {
    --note-size: clamp(0.9rem, min(3.2vh, 1.8vw), 1.15rem);
    flex-basis: max(12.5rem, 50%);
    overflow-y: auto;
  }
}

/* The pad stays still too, as its gift's story changes. The longest note has room. */
:global(.giving) #story {
  flex: 0 0 max(8 * var(--note-size) + 3.2rem, 30vh);
  overflow-y: auto;
}

/* In a low window, an entry is then written smaller to make room for its preface. */
:global(.giving) .preface + blockquote {
  font-size: min(var(--note-size), max(1.05rem, 2.2vh));
}
