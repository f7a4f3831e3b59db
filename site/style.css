@import "stet/look";

@palette { color: #f0b636; gray: warm }

:root {
  --font-heading: "Iowan Old Style", "Palatino Linotype", Palatino, Georgia, "Liberation Serif", serif;
  --ink: #14141c;
  --cream: #f3e7cd;
  --faded-cream: #c2b9a8;
  --gold: #f5bf4a;
  --rust: #b5532f;
  --smoky-blue: #6b8aa3;
  --glass: rgb(20 20 28 / 0.82);
}

main {
  position: fixed;
  inset: 0;
  overflow: hidden;
  background: var(--ink);
  color: var(--cream);
}

canvas {
  display: block;
  width: 100%;
  height: 100%;
  touch-action: none;
}

/* A sheet sits beside the whole stone. camera.stet leaves room for it. */
.sheet {
  position: absolute;
  top: 50%;
  left: 3vw;
  translate: 0 -50%;
  width: min(27rem, 36vw);
  max-height: calc(100% - 2.5rem);
  overflow-y: auto;
  display: grid;
  gap: 1em;
  padding: 1.8em;
  font-size: 1rem;
  background: #1b1b25;
  border-radius: 14px;
  box-shadow: 4px 4px var(--rust), 8px 8px var(--cream), 12px 12px var(--smoky-blue), 16px 20px 24px rgb(0 0 0 / 0.5);
}

.sheet > * { margin: 0 }
.sheet h1 { font: 700 2.9em / 1 var(--font-heading); color: var(--cream) }
.sheet button { min-height: 2.75em; font-size: 1em }
button.primary { background: var(--gold); color: var(--ink); font-weight: 700 }
button.primary:hover { background: #ffd679 }
.kicker { color: var(--gold); font: italic 1.1em var(--font-heading) }
.help { color: var(--faded-cream); font-size: 0.85em }
.steps { display: grid; gap: 0.4em; padding-left: 1.3em }
.steps strong, .steps ::marker { color: var(--gold) }
.touch-only { display: none }

@media (pointer: coarse) {
  .touch-only { display: block }
  .mouse-only { display: none }
}

@media (max-width: 900px), (max-height: 640px) {
  .sheet { gap: 0.6em; padding: 1.1em; font-size: 0.85rem }
  .sheet h1 { font-size: 1.9em }
}

@media (orientation: portrait) {
  .sheet { inset: auto 1.5rem 1.5rem 0.75rem; translate: none; width: auto; max-height: 50% }
}
