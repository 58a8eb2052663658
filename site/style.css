@import "stet/look";

/* The shapes of window that the media queries name are listed in src/shapes.stet. */

@palette { color: #2f6fc0 }

/* A blueprint is the same by day and by night. */
:root,
.dark {
  color-scheme: dark;
  --paper: #143d75;
  --deep: #0f305e;
  --ink: #f1f7ff;
  --soft: #b4cdee;
  --faint: #b4cdee55;
  --pencil: #ffdf7e;
  --spoil: #ffa08c;
  --gain: #8ff0c8;
  --violet: #eba6ff;
  --background: var(--deep);
  --card: var(--deep);
  --popover: var(--deep);
  --muted: var(--paper);
  --accent: var(--paper);
  --muted-foreground: var(--soft);
  --border: var(--faint);
  --radius: 0;
  --font-size: 14px;
  --font-sans: ui-monospace, "SF Mono", Menlo, Consolas, "Liberation Mono", monospace;
  --font-heading: var(--font-sans);
}

body {
  color: var(--ink);
  background:
    linear-gradient(#ffffff07 1px, transparent 0) 0 0 / 20px 20px,
    linear-gradient(90deg, #ffffff07 1px, transparent 0) 0 0 / 20px 20px,
    radial-gradient(ellipse at 40% 40%, #17457f, var(--paper) 55%, var(--deep));
  min-height: 100dvh;
  padding: 12px;
}

button:where(:not(table *)) {
  border: 1px solid var(--soft);
  background: var(--deep);
  color: var(--ink);
  box-shadow: none;
}

button:where(:not(table *)):hover:enabled {
  background: #27589a;
}

button[aria-pressed="true"]:enabled {
  background: var(--ink);
  color: var(--deep);
}

:focus-visible {
  outline: 2px solid var(--pencil);
  outline-offset: 2px;
}

/* Everything in a drawing is a line in the current color, unless it says otherwise. */
.drawing {
  display: block;
  width: 100%;
  height: 100%;
  overflow: visible;
  fill: none;
  stroke: currentColor;
  stroke-width: 1.4;
  stroke-linecap: round;
  stroke-linejoin: round;
  -webkit-user-select: none;
  user-select: none;
}

:where(.drawing text) {
  fill: currentColor;
  stroke: none;
  font-size: 12px;
  letter-spacing: 0.06em;
  text-transform: uppercase;
}

/* An unseen shape that the pointer can land on. */
.catch {
  fill: transparent;
  stroke: none;
}

.untouchable {
  pointer-events: none;
}

.hotspot {
  pointer-events: visiblePainted;
}

.pointed {
  stroke: var(--pencil);
}

.hotspot:focus:not(:focus-visible) {
  outline: none;
}

.solid {
  fill: #1a4884;
}

.fine {
  stroke-width: 0.8;
}

.scenery {
  color: var(--soft);
  stroke: #8fb1de;
  stroke-width: 1.1;
}

.sign {
  font-size: 11px;
  letter-spacing: 0;
}

.trade {
  color: var(--soft);
  font-size: 11px;
  letter-spacing: 0;
  text-transform: none;
}

.centered {
  text-anchor: middle;
}

.panel {
  position: relative;
  display: flex;
  flex-direction: column;
  gap: 8px;
  padding: 12px 16px;
  font-size: 0.82rem;
}

.panel + .panel {
  border-top: 1px solid var(--faint);
}

.panel h2 {
  margin: 0;
  color: var(--soft);
  font-size: 0.78rem;
  font-weight: bold;
  letter-spacing: 0;
}

.panel p {
  margin: 0;
  line-height: 1.4;
}

/* The parts of a wage have the same colors wherever they appear. */
.tone-spent {
  color: var(--soft);
}

.tone-gift {
  color: var(--pencil);
}

.tone-penciled {
  color: var(--violet);
}

.tone-spoiled {
  color: var(--spoil);
}

.swatch {
  display: inline-block;
  width: 16px;
  height: 10px;
  margin-right: 8px;
  border: 1px solid;
}

.swatch-spent {
  background: #b4cdee40;
}

.swatch-saved {
  background: repeating-linear-gradient(135deg, #e6f0ff 0 3px, #7fa3d3 0 4px);
}

.swatch-spoiled {
  background: radial-gradient(var(--spoil) 1px, transparent 1.3px) 0 0 / 4px 4px;
}

/* A chart speaks by its colors, so it keeps them and its paper. The words and the controls round it
   take the reader's. */
@media (forced-colors: active) {
  .chart {
    forced-color-adjust: none;
    background-color: var(--paper);
    color: var(--ink);
  }

  /* Its palest colors mustn't touch a light theme's white. */
  .chart:not(.stage) {
    background-color: var(--deep);
    box-shadow: 0 0 0 3px var(--deep);
  }

  /* A swatch is as it would be over the paper. */
  .swatch {
    forced-color-adjust: none;
    box-shadow: 0 0 0 2px var(--deep);
  }

  .swatch.swatch-spent {
    background-color: color-mix(in srgb, var(--soft) 25%, var(--deep));
  }

  .swatch.swatch-spoiled {
    background-color: var(--deep);
  }
}

@media /* phone */ (max-width: 640px) {
  body {
    padding: 6px;
  }
}

@media /* low */ (max-height: 740px) {
  .panel {
    gap: 4px;
    padding-block: 7px;
    font-size: 0.75rem;
  }
}

@media /* small_wide */
  (orientation: landscape) and (min-width: 667px) and ((max-width: 960px) or (max-height: 624px)) {
  body {
    padding: 5px;
  }

  /* A touch screen's larger buttons would crowd out the drawing. */
  .blueprint button {
    min-height: 32px;
  }

  .blueprint button.icon {
    width: 32px;
  }

  .panel {
    padding: 5px 8px;
    font-size: 0.7rem;
  }

  .panel :is(h2, button) {
    font-size: inherit;
  }
}

/* Whatever is scrolled to has to clear the drawing, which is then at the top. */
@media /* upright */ (width < 667px), (orientation: portrait) {
  :root:has(.giving) {
    scroll-padding-block: 50dvh 8px;
  }
}
