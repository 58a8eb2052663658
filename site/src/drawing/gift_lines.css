.casing {
  stroke: var(--deep);
  stroke-linecap: butt;
}

.dashed {
  stroke-dasharray: 6 3;
}
