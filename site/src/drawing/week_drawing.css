.walls {
  stroke-width: 3.5;
  stroke-linecap: butt;
  stroke-linejoin: miter;
}

.days {
  color: var(--soft);
  stroke-width: 0.8;
}
