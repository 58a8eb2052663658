.rain {
  stroke: url(#rainfall);
  stroke-width: 0.65;
  stroke-dasharray: 15 13 7 21;
  pointer-events: none;
}

@media (prefers-reduced-motion: no-preference) {
  .rain {
    animation: fall 0.7s linear infinite;
  }
}

@keyframes fall {
  to {
    stroke-dashoffset: -56;
  }
}
