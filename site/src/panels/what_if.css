[role="status"] {
  min-height: 4.2em;
}

strong {
  color: var(--gain);
}
