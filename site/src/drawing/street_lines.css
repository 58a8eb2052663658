.line {
  color: var(--pencil);
  stroke: currentColor;
  stroke-width: 0.8;
  opacity: 0.8;
  transition: opacity 0.2s;
}

.from-brandl {
  color: var(--ink);
}

.faded {
  opacity: 0.1;
}
