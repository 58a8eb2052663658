.casing {
  stroke: var(--deep);
  stroke-linecap: butt;
}
