.awning {
  color: var(--pencil);
}

.dry {
  fill: #ffdf7e12;
  stroke: none;
}

.canvas {
  fill: #ffdf7e22;
}

.stripes {
  stroke-width: 1.1;
  opacity: 0.8;
}

.penciled {
  color: var(--violet);
  stroke: currentColor;
  cursor: grab;
  touch-action: none;
}

.penciled:active {
  cursor: grabbing;
}

.penciled .dry {
  fill: #eba6ff12;
}

.cloth {
  fill: #43348c;
}

:global(.pointed) .cloth {
  fill: #5d43ab;
  stroke-width: 2.2;
}

@media (prefers-reduced-motion: no-preference) {
  .awning {
    animation: appear 0.5s;
  }

  .canvas {
    stroke-dasharray: 1;
    animation: sketch 0.9s ease-out;
  }
}

@keyframes appear {
  from {
    opacity: 0;
  }
}

@keyframes sketch {
  from {
    stroke-dashoffset: 1;
  }
}
