.rain {
  stroke: url(#rainfall);
  stroke-width: 0.8;
  stroke-dasharray: 9 11 4 16;
  pointer-events: none;
}

@media (prefers-reduced-motion: no-preference) {
  .rain {
    animation: fall 0.6s linear infinite;
  }
}

@keyframes fall {
  to {
    stroke-dashoffset: -40;
  }
}
