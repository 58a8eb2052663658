@import "stet/look";

@palette { color: #2f6fc0 }

/* A blueprint is the same by day and by night. */
:root {
  color-scheme: dark;
  --paper: #143d75;
  --deep: #0f305e;
  --ink: #f1f7ff;
  --soft: #b4cdee;
  --faint: #b4cdee55;
  --pencil: #ffdf7e;
  --spoil: #ffa08c;
  --gain: #8ff0c8;
  --radius: 0;
  --font-size: 14px;
  --font-sans: ui-monospace, "SF Mono", Menlo, Consolas, "Liberation Mono", monospace;
  --font-heading: var(--font-sans);
}

body {
  color: var(--ink);
  background:
    linear-gradient(#ffffff07 1px, transparent 0) 0 0 / 20px 20px,
    linear-gradient(90deg, #ffffff07 1px, transparent 0) 0 0 / 20px 20px,
    radial-gradient(ellipse at 40% 40%, #17457f, var(--paper) 55%, var(--deep));
  min-height: 100dvh;
}

h1 {
  margin: 0;
  font-size: 1.9rem;
}

hgroup p {
  margin: 0;
  color: var(--soft);
  font-size: 0.75rem;
}
