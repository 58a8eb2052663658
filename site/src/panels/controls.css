.controls {
  display: flex;
  flex: none;
  flex-wrap: wrap;
  max-width: 100%;
  gap: 8px 14px;
}

[role="group"] {
  display: flex;
}

button {
  padding-inline: 10px;
  font-size: 0.82rem;
}

[role="group"] button + button {
  border-left: 0;
}

.leaflet {
  width: min(42rem, 100vw - 24px);
  max-width: none;
  border: 1.5px solid var(--ink);
  background: var(--deep);
  color: var(--ink);
}

.leaflet-account_book {
  width: min(74rem, 100vw - 24px);
}

.heading {
  display: flex;
  align-items: center;
  justify-content: space-between;
  margin-bottom: 12px;
}

h2 {
  margin: 0;
  color: var(--pencil);
  font-size: 1.6rem;
}

@media /* small_wide */
  (orientation: landscape) and (min-width: 667px) and ((max-width: 960px) or (max-height: 624px)),
  /* phone */ (max-width: 640px) {
  .controls {
    gap: 6px;
  }

  button {
    padding-inline: 6px;
    font-size: 0.7rem;
  }

  [aria-pressed] :global(svg) {
    display: none;
  }
}
