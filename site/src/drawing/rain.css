.rain {
  stroke: url(#rainfall);
  stroke-width: 0.65;
  stroke-dasharray: 15 13 7 21;
  pointer-events: none;
}

@media (prefers-reduced-motion: no-preference) {
  /* Each step repaints the drawing, so there are only 25 of them a second. */
  .rain {
    animation: fall 0.8s steps(20) infinite;
  }
}

@keyframes fall {
  to {
    stroke-dashoffset: -56;
  }
}
