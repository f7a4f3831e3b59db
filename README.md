# Grit Over Agate Country

You're a speck of grit in a garage tumbler, and one agate is your planet. Nine eyes are buried in it.
Dive to scour through the gray rind, follow the bands to where they crowd, curve and turn gold, and
drill there. Three rivals read the same bands, and will finish your digging if you leave it. Swerve
when a shadow spreads, since another stone is about to shear off the mountain under it. After three
minutes, or sooner if every eye is claimed, the lid opens on your polished stone.

| | Steer | Dive | Drill in one place |
|-|-|-|-|
| Keys | The arrows or WASD | Hold Space | Dive without steering |
| Mouse | Point where to go | Hold the button | Dive while pointing at your grain |
| Touch | Drag anywhere | Hold Dive | Dive without dragging |

The ring around your grain is its bite, which a dive uses up and skimming restores. Esc pauses, and M
mutes. An address such as `/?stone=42` always gives the same agate.

    stet run --watch    # serves the page (it needs Node 22.15 or later)
    stet test           # runs the tests, some of them in Chromium
    stet prove          # proves the claims

It's written in Stet, whose pages are experimental. This one has only been tried in Chromium, with
simulated touch, and nobody has listened to its sounds.

## The rules that it keeps

The proofs cover calls that return. Nothing proves that the page never panics.

- **Rock only ever wears away.** Proved: no step of a race, and no dive, knock or polish, leaves any
  spot of the stone higher than it was. That each of them does cut is tested.
- **The bands run right through the stone.** The agate is a solid, and a stone only records how much
  of it is left, so a cut has no colors of its own. Proved: no step of a race changes that solid.
  Only tested: the bands run on unbroken between neighboring spots, overlapping cuts agree, and gold
  rings only lie around eyes.
- **The final pebble is the one that you flew over.** Proved: each step leaves a worn version of the
  same agate, and once the race is over a step changes nothing. That the workbench shows that stone,
  with each flag on its pupil, is only tested.
- **Rivals know only what's exposed.** A rival decides from its own grain, its memory and a `Sight`,
  which holds no part of the agate. Proved: two stones with the same exposed bands in view show a
  rival the same bands, whatever is buried in them. A `Sight` also lists nearby shadows, divers and
  flags, and putting it together is only tested. Rivals see a fixed distance, even over a crag.
- **An eye goes to whoever claims it first.** Proved: an eye's finder never changes, and no eye is
  claimed until the rock over it is down to a fixed height. Only tested: that's the height at which
  its pupil shows, and the nearest diving grain gets it.
- **The most eyes win.** Proved: each row of the scoreboard has its racer's true count, the highest
  come first, and a winner is anyone who has an eye and whom nobody beats. The words on the page are
  only tested.

Flight, the rivals' skill, the controls and the picture are only tested.

## The code

It's all in site/src.

| | |
|-|-|
| rules/ | The agate, its wear, the grains, the rivals and the race. Start at race.stet. |
| render/ | The camera, and a rasterizer that paints a stone as sheets of cut paper. |
| show/ | The race as it's presented: its phases, moons, dust and advice. |
| tumbler.stet | The page's handle on those three folders, which run as Wasm. |
| draw/ | What's drawn with the canvas's pen: the barrel, the workbench, grains and flags. |
| The rest | The page's state, input, sounds and views. Start at app.stet. |

The processor paints the rock, so budget.stet gives a slow device fewer pixels.

The page uses Stet's look, dialog, toasts, shortcuts, icons and gestures. It leaves out
extra/data_table, since the scoreboard is a ranked list of four with nothing to sort or filter, and
tooltips, since every button has its words on it.
