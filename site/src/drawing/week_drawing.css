.walls {
  stroke-width: 3.5;
  stroke-linecap: butt;
  stroke-linejoin: miter;
}

.days {
  color: var(--soft);
  stroke-width: 0.8;
}

.room {
  fill: var(--paper);
  stroke: none;
}

.lamplight {
  fill: #9cc6ff1f;
  stroke: none;
}

/* A halo keeps the gifts' lines from running through the letters. */
.days text {
  stroke: var(--paper);
  stroke-width: 5;
  paint-order: stroke;
}

.plumb {
  stroke: #7fd4ff;
  stroke-width: 1.2;
}

.plumb rect {
  fill: var(--deep);
}

#week {
  touch-action: pan-y pinch-zoom;
}

@media (prefers-reduced-motion: no-preference) {
  #week {
    animation: develop 0.5s;
  }
}

@keyframes develop {
  from {
    opacity: 0;
  }
}
