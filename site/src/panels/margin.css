#story {
  flex: 1 0 auto;
}

blockquote {
  margin: 0;
  padding: 0;
  border: 0;
  color: var(--pencil);
  font-size: clamp(1.15rem, 1.45vw, 1.6rem);
}

#story .hint {
  margin-top: auto;
  color: var(--soft);
  font-style: italic;
}

/* The panels below stay still while the story changes. */
@media (max-width: 640px) {
  #story {
    min-height: 13.5rem;
  }
}

@media (orientation: landscape) and (min-width: 667px) and ((max-width: 960px) or (max-height: 624px)) {
  #story {
    flex-basis: max(12.5rem, 50%);
    overflow-y: auto;
  }

  blockquote {
    font-size: clamp(0.9rem, min(3.2vh, 1.8vw), 1.15rem);
  }
}
