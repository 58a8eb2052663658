.ruler {
  grid-area: ruler;
  display: flex;
  flex-wrap: wrap;
  align-items: center;
  gap: 10px 20px;
  padding: 10px 16px 6px;
  border-top: 1px solid var(--soft);
}

.play {
  width: 9.6rem;
  padding-inline: 8px;
  border-color: var(--pencil);
  color: var(--pencil);
  font-size: 0.82rem;
}

.steps {
  display: flex;
  align-items: center;
  gap: 6px;
}

#date {
  width: 13ch;
  margin: 0;
  font-weight: bold;
  line-height: 1.25;
  text-align: center;
}

small {
  display: block;
  color: var(--soft);
  font-size: 0.72rem;
  font-weight: normal;
}

.weeks {
  --bar-gap: 0.35%;
  --bar-width: calc((100% - 51 * var(--bar-gap)) / 52);
  position: relative;
  flex: 1 1 320px;
  display: flex;
  gap: var(--bar-gap);
  padding-bottom: 18px;
}

.weeks:has(:focus-visible) {
  outline: 2px solid var(--pencil);
  outline-offset: 4px;
}

@media (forced-colors: active) {
  .weeks:has(:focus-visible) {
    outline-color: CanvasText;
  }
}

.week {
  position: relative;
  flex: 1;
  display: flex;
  flex-direction: column-reverse;
  height: 34px;
  background: repeating-linear-gradient(var(--soft) 0 3px, transparent 0 5px) center / 1px no-repeat;
}

.week small {
  position: absolute;
  top: calc(100% + 3px);
}

.roofed {
  background: #7fa3d3;
}

.helped {
  background: var(--pencil);
}

.penciled {
  background: var(--violet);
}

.current {
  outline: 1.5px solid var(--ink);
  outline-offset: 1px;
}

.current .roofed {
  background: white;
}

/* The slider lies unseen over the bars, and gives them its dragging and its keys. */
input {
  position: absolute;
  inset: 0;
  width: 100%;
  height: 100%;
  margin: 0;
  border-radius: 0;
  opacity: 0;
  cursor: pointer;
  appearance: none;
}

/* A slider's steps are measured to its thumb's middle, so the thumb has to be as wide as a bar. */
input::-webkit-slider-thumb {
  appearance: none;
  width: var(--bar-width);
  height: 34px;
}

input::-moz-range-thumb {
  width: var(--bar-width);
  border: 0;
}

@media /* small_wide */
  (orientation: landscape) and (min-width: 667px) and ((max-width: 960px) or (max-height: 624px)),
  /* upright */ (width < 667px), (orientation: portrait) {
  .ruler {
    position: sticky;
    bottom: 0;
    justify-content: space-between;
    gap: 8px;
    padding: 6px 8px 4px;
    background: var(--deep);
  }

  .play {
    width: auto;
    font-size: 0.72rem;
  }

  .steps {
    gap: 0;
    font-size: 0.8rem;
  }

  .week {
    height: 20px;
  }

  .week small {
    font-size: 0.6rem;
  }
}

/* A wide window has no height to spare for a second row. */
@media /* wide */ (orientation: landscape) and (min-width: 667px) {
  .weeks {
    flex-basis: 0;
  }
}

/* With the drawing held at the top of a small phone, the pad needs all of the rest. */
:global(.giving) .ruler {
  position: static;
}
