.saved {
  fill: url(#timber);
  stroke: white;
  stroke-width: 1.6;
  stroke-linejoin: miter;
}

.spent {
  fill: transparent;
  stroke: var(--soft);
  stroke-opacity: 0.16;
  stroke-width: 0.7;
}

.spoiled {
  fill: url(#sawdust);
  stroke: none;
}

.sawdust {
  stroke: var(--spoil);
  stroke-width: 1.7;
}

.wage {
  stroke: var(--soft);
  stroke-width: 0.8;
  stroke-dasharray: 9 3 1 3;
  opacity: 0.7;
  pointer-events: none;
}

.dimension {
  stroke-width: 1;
}

.dimension .amount {
  font-size: 15px;
  font-weight: bold;
}

.gift {
  fill: var(--pencil);
  stroke: none;
  pointer-events: none;
}

.penciled {
  fill: var(--violet);
  fill-opacity: 0.55;
  stroke: var(--violet);
  stroke-dasharray: 6 3;
}

:global(.pointed) > .spent {
  fill: #b4cdee1c;
  stroke-opacity: 0.6;
}

.gain {
  fill: var(--gain);
  stroke: none;
}

#unmoved {
  stroke: var(--gain);
  stroke-width: 1;
  stroke-dasharray: 4 4;
}

.paper {
  fill: url(#banknotes);
}

#off-the-sheet {
  color: var(--pencil);
  fill: var(--deep);
}
