circle {
  fill: var(--paper);
}

.grip {
  stroke: transparent;
  stroke-width: 10;
}

.string {
  stroke-width: 0.8;
}

.picture {
  stroke-width: 1.3;
}

.movable {
  cursor: grab;
  touch-action: none;
}

.movable:active {
  cursor: grabbing;
}

.movable circle {
  fill: var(--ink);
}

.movable:hover circle {
  stroke: var(--gain);
  stroke-width: 4;
}

.movable .picture {
  stroke: var(--deep);
}

.moved circle {
  fill: var(--gain);
  stroke: var(--gain);
}

.missed {
  stroke: #8fb1de;
}

.missed :is(circle, .string) {
  stroke-width: 0.8;
  stroke-dasharray: 2 4;
}

.hint {
  color: var(--gain);
}

.hotspot:focus-visible {
  outline: none;
}

.hotspot:focus-visible circle {
  stroke: var(--pencil);
  stroke-width: 5;
  stroke-dasharray: none;
}
