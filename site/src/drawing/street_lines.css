.line {
  color: var(--pencil);
  stroke: currentColor;
  stroke-width: 0.8;
  opacity: 0.8;
  transition: opacity 0.2s;
}

.from-brandl {
  color: var(--ink);
}

.penciled {
  color: var(--violet);
  stroke-width: 1.4;
  opacity: 1;
}

.penciled .arch {
  stroke-dasharray: 8 3;
}

.faded {
  opacity: 0.1;
}
