@import "stet/look";

@palette { color: #f0b636; gray: warm }

:root {
  --font-heading: "Iowan Old Style", "Palatino Linotype", Palatino, Georgia, "Liberation Serif", serif;
  --ink: #14141c;
  --cream: #f3e7cd;
  --faded-cream: #c2b9a8;
  --gold: #f5bf4a;
  --rust: #b5532f;
  --smoky-blue: #6b8aa3;
  --glass: rgb(20 20 28 / 0.82);
}

main {
  position: fixed;
  inset: 0;
  overflow: hidden;
  background: var(--ink);
  color: var(--cream);
}

main > canvas {
  display: block;
  width: 100%;
  height: 100%;
  touch-action: none;
}

.turnable { cursor: grab }

/* A sheet sits beside the whole stone. camera.stet leaves room for it. */
.sheet {
  position: absolute;
  top: 50%;
  left: 3vw;
  translate: 0 -50%;
  width: min(27rem, 36vw);
  max-height: calc(100% - 2.5rem);
  overflow-y: auto;
  display: grid;
  gap: 1em;
  padding: 1.8em;
  font-size: 1rem;
  background: #1b1b25;
  border-radius: 14px;
  outline: none;
  box-shadow: 4px 4px var(--rust), 8px 8px var(--cream), 12px 12px var(--smoky-blue), 16px 20px 24px rgb(0 0 0 / 0.5);
}

.sheet > *, .words > * { margin: 0 }
.sheet h1 { font: 700 2.9em / 1 var(--font-heading); color: var(--cream) }
.sheet button { min-height: 2.75em; font-size: 1em }
button.primary { background: var(--gold); color: var(--ink); font-weight: 700 }
button.primary:hover { background: #ffd679 }

/* A sheet has so many words that they scroll in a box of their own, clear of its buttons. */
.sheet { grid-template-rows: auto minmax(3em, 1fr); grid-template-columns: minmax(0, 1fr) }
.words { display: grid; gap: inherit; overflow-y: auto; padding-bottom: 0.6em; mask-image: linear-gradient(to top, transparent, black 0.9em) }

/* Two buttons share a row, which is no higher than one button alone. */
.pair { display: flex; gap: 0.45em }
.pair button { flex: auto; padding-inline: 0.3em; white-space: nowrap }

.again { display: grid; gap: inherit }
.fate { display: flex; flex-wrap: wrap; gap: 0.5em; align-items: center; color: var(--gold) }
.fate p { flex: 99 1 8em; margin: 0; line-height: 1.25 }
.fate button { flex: auto; padding-inline: 0.6em }

.kicker { color: var(--gold); font: italic 1.1em var(--font-heading) }
.help { color: var(--faded-cream); font-size: 0.85em }
.steps { display: grid; gap: 0.4em; padding-left: 1.3em }
.steps strong, .steps ::marker { color: var(--gold) }

/* This goes under the pebble, or over it where the sheet is below. */
.eye-caption { position: absolute; left: 68vw; bottom: max(0.3rem, 6vh - 1rem); translate: -50%; margin: 0; white-space: nowrap; pointer-events: none }
.eye-caption span { display: block; padding: 0.25em 1em; border-radius: 1em; background: var(--glass) }

/* The pointer steers through everything here but the buttons. */
.dashboard { position: absolute; inset: 0.9rem; pointer-events: none; user-select: none; -webkit-user-select: none }
.dashboard > * { position: absolute; margin: 0 }
.dashboard button { pointer-events: auto; background: var(--glass); color: var(--cream); border: 0 }
.tally { width: min(12.5rem, 100% - 8rem); padding: 0.6rem 0.9rem; border-radius: 12px; background: var(--glass) }
.tally header { display: flex; flex-wrap: wrap; justify-content: space-between; align-items: baseline }
.tally p { margin: 0 0 0.2rem }
[role="timer"] { font: 700 1.8em / 1.2 var(--font-heading); font-variant-numeric: lining-nums tabular-nums }
.unclaimed { color: var(--gold) }
.switches { right: 0; display: flex; gap: 0.4rem }
.hint { display: grid; pointer-events: auto; touch-action: none }
.hint b { color: var(--gold); font-variant-numeric: tabular-nums }
.hint button:disabled { pointer-events: none }
.dashboard .dive { right: 0.5rem; bottom: 0.5rem; width: 6rem; height: 6rem; border: 3px solid var(--gold); border-radius: 50%; font-size: 1.2rem; touch-action: none }
.toasts { --toasts-inset: 4rem 0.9rem auto auto; max-width: 15rem }
.toasts, .toasts * { pointer-events: none }
.toasts button { pointer-events: auto }

/* show_until_stopped, in notices.stet, says why these are hidden. */
.toast > :is(kbd, button:not(.toast-dismiss)) { display: none }

.paused { max-width: min(24rem, 90vw) }

.scoreboard { display: grid; gap: 0.15em; margin: 0; padding: 0; list-style: none }
.scoreboard li { display: grid; grid-template-columns: 3.8em 1fr auto; gap: 0.3em; align-items: center; margin: 0 }
.pips { display: flex; flex-wrap: wrap; gap: 2px }
.pips i { width: 0.9em; height: 0.9em; border-radius: 50%; background: radial-gradient(var(--ink) 22%, #fff 26% 38%, var(--gold) 42%) }

/* The shelf is a few boards on the garage's pegboard. Each pebble sits on one, over its tag. */
dialog.shelf {
  --pebble-size: clamp(5.5rem, 21vmin, 9rem);
  --wood: repeating-linear-gradient(179deg, transparent 0 3px, rgb(110 70 35 / 0.22) 4px, transparent 5px 7px), linear-gradient(#dcb27c, #b98a56 45%, #96683a);
  display: grid;
  grid-template-rows: auto minmax(0, 1fr);
  gap: 0;
  width: min(72rem, 100vw - 1rem);
  height: min(44rem, 100dvh - 1rem);
  max-width: none;
  max-height: none;
  padding: 0;
  overflow: hidden;
  border: 6px solid #96683a;
  background: #1b1b25;
  color: var(--cream);
}

.shelf header { display: grid; grid-template-columns: 1fr auto; gap: 0.4rem 0.6rem; align-items: center; margin: 0; padding: 0.5rem 0.8rem }
.shelf h2 { margin: 0; font: 700 1.5rem / 1.2 var(--font-heading); color: var(--cream) }
.record { grid-column: 1 / -1; display: flex; flex-wrap: wrap; gap: 0 1em; margin: 0; padding: 0; list-style: none; color: var(--gold); font-size: 0.85rem }
.record li { margin: 0 }
.shelf p { margin: 0 }
.boards { margin: 0; overflow-y: auto; outline: none; background: radial-gradient(#27403f 1.5px, transparent 2.5px) 0 0 / 22px 22px local, #3f5f60 }
.boards .note { padding: 4rem 1rem 4.5rem; text-align: center; font-size: 1.1rem; background: var(--wood); background-size: 100% 2rem; background-position: bottom; background-repeat: no-repeat }
.boards ul { display: grid; grid-template-columns: repeat(auto-fill, minmax(calc(var(--pebble-size) + 1.5rem + 1vw), 1fr)); gap: 0.8rem 0; margin: 0; padding: 0.6rem 0 1rem; overflow: hidden; list-style: none }
.boards li { position: relative; display: grid; grid-template-rows: auto 1fr; margin: 0; padding: 0 0.4rem }

/* Each board runs from wall to wall, however few pebbles are on it. */
.boards li::before { content: ""; position: absolute; inset: calc(var(--pebble-size) - 1.4rem) -100vw auto 0; height: 3.2rem; background: var(--wood); border-bottom: 3px solid #5b3a1e }
.boards .pebble { position: relative; display: grid; justify-items: center; gap: 0; width: 100%; padding: 0; background: none; color: #2b1a0c }
.pebble > :first-child { width: var(--pebble-size); height: var(--pebble-size) }
.pebble canvas { filter: drop-shadow(3px 5px 3px rgb(20 10 5 / 0.55)); transition: translate 0.15s }
.pebble:hover canvas, .pebble:focus-visible canvas { translate: 0 -4px }
.pebble strong { font: 700 0.95rem / 1.8rem var(--font-heading); white-space: nowrap }
.damaged span { display: grid; place-content: center; justify-items: center; border: 2px dashed var(--faded-cream); border-radius: 50%; background: var(--glass); color: var(--cream); scale: 0.9 }
.tag { position: relative; display: flex; flex-direction: column; padding: 0.4rem; border-radius: 0 0 6px 6px; background: var(--cream); color: var(--ink); font-size: 0.8rem; line-height: 1.35; text-align: center; box-shadow: 2px 3px 4px rgb(0 0 0 / 0.4) }
.tag footer { display: flex; flex-wrap: wrap; gap: 0.25rem; margin: auto 0 0; padding-top: 0.35rem }
.tag button { flex: auto; gap: 0.25em; min-height: 2rem; padding: 0 0.3em; border: 1px solid #96683a; background: none; box-shadow: none; color: inherit; font-size: 1em }
.tag button:hover { background: rgb(150 104 58 / 0.2) }
.tag button:focus-visible { outline-color: var(--ink) }
.tag button[aria-pressed="true"] { background: var(--gold) }
.tag [aria-pressed="true"] svg { fill: currentColor }
.shelf [role="alert"] { grid-column: 1 / -1; color: #ff9d85 }

/* --dive-room is how much of the screen's side the Dive button takes, if there is one. */
main { --dive-room: 0rem }
.touch-only { display: none }
.touched { --dive-room: 7rem }
.touched .touch-only { display: block }

@media (pointer: coarse) {
  main { --dive-room: 7rem }
  .touch-only { display: block }
  .mouse-only { display: none }
}

@media (orientation: landscape) {
  .switches { max-width: calc(100% - 12.9rem); flex-wrap: wrap; justify-content: end }
}

@media (max-width: 900px), (max-height: 640px) {
  .sheet { gap: 0.6em; padding: 1.1em; font-size: 0.85rem }
  .sheet h1 { font-size: 1.9em }
  .eye-caption { left: 72vw; font-size: 0.85rem }
}

@media (max-height: 480px) {
  .sheet { left: 2vw; width: min(27rem, 44vw); gap: 0.5em; font-size: 0.78rem }
  .tally { font-size: 0.78rem }
}

/* On a phone the scores and the buttons go two to a row. */
@media (max-height: 480px), (orientation: portrait) and (max-height: 900px) {
  .results { gap: 0.4em; padding-block: 0.7em }
  .results h1 { font-size: 1.5em }
  .results .scoreboard { grid-template-columns: 1fr 1fr; gap: 0 1em }
  .results .pips { gap: 1px; font-size: 0.7em }
  .fate p { font-size: 0.9em }
  .again { grid-template-columns: 1fr 1fr; gap: 0.45em }
  .again button { padding: 0 0.3em; line-height: 1.1; white-space: normal }
}

@media (orientation: portrait) {
  .sheet { inset: auto 1.5rem 1.5rem 0.75rem; translate: none; width: auto; max-height: 50% }
  .eye-caption { inset: 0.3rem auto auto 50% }
  .switches { flex-direction: column }
  .toasts { --toasts-inset: 11rem 0.9rem auto auto }
}

/* On a short screen, the notices keep out of the middle, where a hint's arrow is. */
@media (max-width: 900px) and (max-height: 700px) {
  .toasts { max-width: 12.5rem; font-size: 0.85rem }
  .toast { gap: 0.2em; margin-top: 0.25rem; padding-block: 0.15em; padding-inline-end: 0.2em }
}

/* The advice is centered near the bottom. It's beside Dive on a wide screen, and above it on a tall one. */
.advice { inset: auto var(--dive-room) 1rem; text-align: center; font-size: 1.1rem }
.advice span { display: inline-block; padding: 0.45em 1.1em; border-radius: 1.2em; background: var(--glass) }
.advice .urgent { background: #9c3420 }

@media (orientation: portrait) {
  .advice { inset: auto 0 7.5rem; font-size: 0.95rem }
}

/* On a short screen it drops to the very bottom, left of Dive's corner, to leave room for a hint's
   arrow. That's only in flight, since the captions that follow a race have no arrow to avoid. */
@media (orientation: portrait) and (max-height: 700px) {
  .advice.in-flight { inset: auto 7rem 0 0 }
  .advice.in-flight span { padding-inline: 0.7em }
}

@media (orientation: landscape) and (max-height: 480px) {
  .advice.in-flight { inset: auto 7rem 0 clamp(0rem, 100% - 31rem, 7rem); font-size: 0.95rem }
}
