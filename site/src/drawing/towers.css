stop {
  stop-color: var(--paper);
}

.haze {
  stroke: #5d84b8;
  stroke-width: 0.8;
}
