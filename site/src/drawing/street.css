.house {
  cursor: zoom-in;
}

.chosen {
  fill: #7fd4ff2a;
  stroke: #7fd4ff;
  stroke-width: 1;
  stroke-dasharray: 3 3;
}

.paving {
  stroke: var(--faint);
  stroke-width: 4;
  stroke-linecap: butt;
  stroke-dasharray: 16 2;
}

/* A halo keeps the banknotes from running through the letters. */
text {
  stroke: var(--paper);
  stroke-width: 5;
  paint-order: stroke;
}

.month {
  color: var(--soft);
}

@media (prefers-reduced-motion: no-preference) {
  .pulled-back {
    animation: pull-back 0.9s cubic-bezier(0.1, 0.8, 0.2, 1);
  }
}

@keyframes pull-back {
  from {
    transform: scale(12);
  }
}

@media /* phone */ (max-width: 640px) {
  text {
    font-size: 18px;
    letter-spacing: 0;
  }

  .trade {
    display: none;
  }
}
