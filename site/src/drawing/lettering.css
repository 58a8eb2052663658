.hand {
  fill: none;
  stroke: currentColor;
  stroke-width: 1.35;
  stroke-linecap: round;
  stroke-linejoin: round;
  overflow: visible;
}

.writing {
  display: flex;
  flex-wrap: wrap;
  gap: 0.05em 0.32em;
}
