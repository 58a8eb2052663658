.room {
  stroke: var(--faint);
  stroke-width: 0.8;
}

.fittings {
  stroke: var(--soft);
  stroke-width: 0.8;
}

.drizzle {
  stroke: white;
  stroke-width: 0.6;
  stroke-dasharray: 4 4 2 5;
}

.spoiled {
  fill: var(--spoil);
  fill-opacity: 0.28;
  stroke: none;
}

.saved {
  fill: #e6f0ff;
  stroke: white;
  stroke-width: 0.6;
}

.gift {
  fill: var(--pencil);
  stroke: var(--pencil);
  stroke-width: 0.8;
}

.shelter {
  stroke: var(--pencil);
  stroke-width: 5;
  stroke-linecap: butt;
}

.gift.penciled {
  fill: var(--violet);
  stroke: var(--violet);
}

.shelter.penciled {
  stroke: var(--violet);
  stroke-width: 3.8;
}

.paper {
  fill: url(#small-notes);
}
