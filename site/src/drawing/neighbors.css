.gift-line {
  color: var(--pencil);
  stroke-width: 1;
  opacity: 0.65;
  pointer-events: none;
}

.between {
  stroke-dasharray: 1 5;
}

.penciled {
  color: var(--violet);
  stroke-width: 1.3;
  opacity: 1;
}

.penciled .between {
  stroke: var(--violet);
  stroke-dasharray: 6 3;
}

.bold {
  opacity: 1;
}

.lit {
  stroke-width: 2.2;
  opacity: 1;
}
