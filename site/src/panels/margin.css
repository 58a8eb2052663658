#story {
  flex: 1 0 auto;
}

blockquote {
  margin: 0;
  padding: 0;
  border: 0;
  color: var(--pencil);
  font-size: clamp(1.15rem, 1.45vw, 1.6rem);
}

#story .hint {
  margin-top: auto;
  color: var(--soft);
  font-style: italic;
}

/* The panels below stay still while the story changes. */
@media (max-width: 640px) {
  #story {
    min-height: 13.5rem;
  }
}
