# Grit Over Agate Country

This is a racing game for the browser. You're a speck of grit in a garage tumbler, and one agate is your
planet. Nine eyes are buried in it, and you race three rival grains to dig them out. After three
minutes, or sooner if every eye is claimed, the lid opens on your polished stone, and whoever claimed the
most eyes wins.

It's written in Stet, whose pages are experimental. It has only been tried in Chromium, with simulated
touch, and nobody has listened to its sounds.

## Start it

You need Stet, and Node 22.15 or later. Run this in the project's folder, and it serves the game until you
stop it.

    stet run --watch

## Play a first race

1. Open <http://127.0.0.1:8080/?stone=7>. The welcome says "Stone no. 7", which is the same agate for
   everyone.
2. Press Enter. The camera swoops down to your grain, which is the white one with a ring, and the clock
   starts from 3:00.
3. Press H. The Hint button goes from 3 to 2, and a gold arrow beside your ring points toward an eye.
4. Steer with the arrow keys, and hold Space to dive. A dive scours through the gray rind and bares the
   colored bands, which crowd, curve and turn gold around an eye.
5. Over the middle of the gold rings, let go of the arrows and keep holding Space. That drills in one
   place, and the eye is yours if you're the nearest diver when its dark pupil opens. The rivals read the
   same bands, and will finish your digging if you leave it.
6. Swerve when a shadow spreads, since another stone is about to shear off the mountain under it.
7. When the lid opens, the workbench shows your pebble, says who won, and says "Kept on your shelf." Drag
   the pebble to turn it, or press "Next eye" to see who found each eye.

The ring around your grain is its bite, which a dive uses up and skimming restores. A drill that's held
waits over its hole until its bite is back. Esc pauses, and M mutes. You can also play with a mouse or by
touch.

| | Steer | Dive | Drill in one place |
|-|-|-|-|
| Keys | The arrows or WASD | Hold Space | Dive without steering |
| Mouse | Point where to go | Hold the button | Dive while pointing at your grain |
| Touch | Drag anywhere | Hold Dive | Dive without dragging |

## What's proved and what's only tested

Each of the game's rules below says how sure it is.

- **Proved** means that Stet's prover has shown it for every input.
- **Checked as it runs** means that the game tests its own answer each time, and would stop with an error
  sooner than use a wrong one. That it always finds a right one isn't proved.
- **Only tested** means that it held in every case that the tests try.

Two parts of the code come up. The *Tumbler* is the object that holds one race and its hints, and it's the
page's only way to reach them. The *frame loop* is the code that moves the Tumbler on and draws it, many
times a second. Three limits apply to all of the proofs.

- They stop short of the screen. That the page hands each proved part the right input, and then shows
  or saves its answer, is only tested, except where a rule says more.
- Nothing proves that the page never stops with an error, and no proof covers a call that does. That the
  rock's height stays between 0 and 1 is checked as it runs.
- It's proved that the frame loop makes at most one Tumbler for each race. What a race "never" does holds
  for every method of a Tumbler, even one that's added later, but not for a plain function that's added
  to tumbler.stet.

### The stone

- **Rock only ever wears away.**
  - Proved: a spot of the stone never gets higher.
  - Only tested: dives, knocks and the polish do cut, and skimming doesn't.
- **The bands run right through the stone.** The agate is a solid, and a stone only records how much
  of it is left, so a cut has no colors of its own.
  - Proved: that solid never changes, and the band that's exposed at a spot is the solid's band at
    the very top of the rock that's left there.
  - Only tested: the bands run on unbroken between neighboring spots, overlapping cuts agree, and
    gold only lies around eyes.
- **The final pebble is the one that you flew over.** The country is meant to soften from jagged to
  glossy, so the polish levels nearly all the digging, and goes on after the ninth claim.
  - Proved: the lid stays shut until the race is over, and after that the race never changes. In
    every frame, the code that paints rock is given the race's own stone, and no other but the neighbors
    overhead. The race lists one flag for each claimed eye, with its finder and its place, and none for
    any other eye.
  - Only tested: the picture is right, each flag in view is drawn on its pupil with its finder's name, and
    the stone is the one whose number the page gives.

### The race

- **Rivals know only what's exposed,** which means that no rock lies on top of it. A rival may read
  any exposed band in its range, behind a crag or not, whatever the size of the player's screen.
  - Proved: if two races differ only in buried rock, such as where the unclaimed eyes are, then one step
    of each leaves every grain, and every rival's plan and memory, the same in both. The advice that's
    worked out for the player is the same too, and so are whether a hint is given and the place that it
    picks.
  - Proved: a rival only sees bands within a fixed distance, and each is the band that's exposed at that
    spot.
  - Only tested: a rival sees all the bands in its range, and each is the color that's painted
    there. So are how far it sees shadows, divers and flags, and that it starts with the same plan
    on any stone. The proof leaves out what a step does to the stone, so it's also only tested that
    a dive cuts the same hole whoever makes it, and whatever is buried there.
- **An eye goes to whoever claims it first.**
  - Proved: an eye's finder never changes. Whenever eyes are handed out, an unclaimed one goes if, and
    only if, the rock is down to some part of its pupil and a grain is diving within reach. The
    nearest such grain gets it.
  - Only tested: eyes are handed out as the race runs, the pupil that counts is the one that you see,
    and each claim is announced once.
- **The lid opens after three minutes, or sooner if every eye is claimed.**
  - Proved: while an eye is unclaimed, no step of the race runs its clock fast. After the ninth claim,
    each runs it over ten times as fast until the race ends. That assumes steps of 1 ms to 1 s, and a
    clock that isn't negative.
  - Only tested: the clock runs at all and keeps real time, the race lasts three minutes, and the lid
    is open within 15 seconds of the ninth claim.
- **The most eyes win.**
  - Proved: the Tumbler reports who really found each eye. The scoreboard has one row for each racer, with
    their true count, and the highest come first. A winner is anyone who has an eye and whom nobody beats.
  - Only tested: the words name the right winner.
- **A race gives at most three hints, each only when you ask, and they change nothing in it.**
  - Proved: a race starts with three, never has fewer than none and never gets one back. A hint is only
    given in flight, and costs one. A press that gives none costs nothing, and the Tumbler reports the
    true number left.
  - Proved: the frame loop only spends a hint when it finds a press waiting. Only the keys and the Hint
    button ask for one, and a key in WASD's place never does. Nor does such a key mute or pause.
  - Proved: asking leaves the race and the camera exactly as they were, and what a frame then does to
    them doesn't depend on the hints. It does depend on how long the frame took, so the same flying at
    another frame rate can end differently.
  - Only tested: a press is only waiting if you made one, and counts once. H is the key that asks, the keys
    in WASD's place still steer, and pressing the button neither starts nor ends a dive.
  - Only tested: a hint is given when gold shows. The arrow only shows for a hint, points to the right
    eye, keeps to it, and goes after five seconds or at a claim. Its colors, "Follow the arrow.", the
    button and the pause are only tested too.

### The screen

- **No advice or notice covers a hint's arrow.**
  - Checked as it runs: the arrow's box is clear of every box that the page says lies over that frame.
  - Proved: an arrow that's clear already isn't moved, and one that's moved points the same way.
  - Only tested: there's always a clear place, and it's in view at 320x568, 568x320 and larger. The page
    gives the right boxes, the arrow is drawn inside its own, and the advice is in view.
- **No rival's name is covered by another name or by a grain.**
  - Proved: each rival that's to be drawn is given one box for its name.
  - Checked as it runs: that box is clear of every other name's box, every grain's and the arrow's.
  - Only tested: there's always such a place, it's near the name's own grain, and the names and
    grains are drawn inside their boxes, in their own colors.
- **A link that's copied at any moment opens the stone that was on the screen.**
  - Proved: the number that "Pick another stone" or "Tumble another stone" draws is never the one
    that's showing.
  - Only tested: the address names the stone, which every page test checks after each event.
- **A whole race can be played by touch alone, on any device that has touch.** That's only tested.
- **"Next eye" shows every eye.**
  - Proved: its tour has all nine eyes. It begins with the race's claims as they're listed, and
    the rest are eyes that nobody claimed.
  - Only tested: the claims' order and times, the tour's first stop and the captions are right, and each
    press turns to the tour's next eye.

### The shelf

- **A shelved pebble is the very one that you flew over, for good.** Its file has the exact height
  of every spot, and its claims. The agate under them is grown again from the stone's number, so
  the way that a number grows an agate must never change.
  - Proved: the pebble that the Tumbler gives out has the race's heights and finders. Its file reads back
    exactly as it was written, and marking a favorite leaves the rock's bytes alone. A Tumbler that's given
    a pebble has those heights and finders, in a race that's over and so never changes.
  - Only tested: a pebble is saved and taken down under the right stone's number, the browser's storage
    keeps it, damage is noticed, and stone 42 still grows the same agate.
- **A pebble leaves the shelf only when you remove it, or as the oldest non-favorite of twelve when
  a newer one has really been kept.** The shelf is twelve files, and a new pebble is written over
  the one that goes, so a save that fails loses nothing.
  - Proved: keeping a pebble writes at most one file, which has that pebble's rock. It goes in a gap,
    or if there's none, over the non-favorite whose label says that it's the oldest. A finished race
    is handed to the shelf at most once.
  - Only tested: a new pebble is labeled as the newest, and is kept whenever there's room. The shelf
    is read rightly, a removal is asked about first, and a mark or a removal touches the right pebble.
  - Only tested: tabs take turns. They do that by a lock, which browsers only offer on https and
    localhost. Anywhere else, two tabs that save at the same moment could lose a pebble or a mark.
- **Once the lid opens, you never lose a pebble without having been told or asked first.** That's only
  tested, with slow and refused saves too. A phone's browser may close a tab without letting the page ask.
- **Nothing on the shelf changes how a race goes.**
  - Proved: a Tumbler that's given no pebble starts from the race that the stone's number gives.
  - Only tested: "Race this one again" gives it none, and a race beside a full shelf ends on the
    same rock as one that has no page at all.
- **The record counts each finished race once.**
  - Proved: a race's eyes are the player's true count, and it's a win if the player has an eye and
    nobody has more.
  - Only tested: each race is saved once, and the races are added up rightly.

Flight, the rivals' skill, the controls and the rest of the picture are only tested.

## The finer points

### Controls

A phone has Dive and the touch help from the start. Any other device gets them once a finger has
touched the page anywhere, and keeps them until it's reloaded, beside the mouse, the keys and their
help. That first touch still does its own job: on the stone it brings them at once, and elsewhere
when the tap is over, so that no button moves from under it. A finger anywhere but on Dive takes over
the steering from the mouse, until that moves again. Sound, Pause and Resume act once a tap, as the
finger lifts, whatever other fingers are down. A stylus works as a mouse does, so it dives whenever it
touches the stone.

WASD goes by where the keys are, and those four only steer, whatever they type. H and M go by the letter
that's typed. Where a layout leaves no such key, the button is the way: Workman has none for H, and
Russian has none for either.

No press or drag carries over to another pebble or race. A key or a finger that's still down does
nothing there until it's pressed again.

### Stones and their addresses

An address such as `/?stone=42` always gives the same agate, and the address always names the stone
on the screen, so a reload or a copied link opens that stone's welcome. If it doesn't have a whole
number from 1 to 99,999, the page draws a stone and puts its number there, keeping the rest of the
query. That never reloads the page, restarts a race or adds to the browser's history. "Pick another
stone" changes the welcome's stone without starting the race, which Enter starts when the page first
opens. Neither that button nor "Tumble another stone" gives the stone that's already showing.

### Names and hints

In flight each rival's name is just above its grain, in its own color. If a grain, your ring or
another name is in the way, it takes the nearest clear place above or below.

In flight, "Hint" or H brings a gold arrow beside your ring, for five seconds of the race's clock. It
points the shortest way round the stone to the nearest unclaimed eye that has any gold showing, however
far off that is. It keeps to that eye, and goes early if anyone claims it. Meanwhile the advice reads
"Follow the arrow.", unless there's other advice to give.

- **Each race has three.** The button shows how many are left, and is disabled at none.
- **A press that brings no arrow costs nothing.** If no unclaimed eye shows any gold, a notice says so.
  That goes as soon as a hint is given, and a later press with no gold brings it back. While the arrow
  shows, during a pause and outside flight, a press does nothing at all.
- **The arrow goes by what's exposed,** so a hint never gives away a wholly buried eye. It aims at the
  middle of the eye's innermost ring that showed at the press, and "nearest" is measured to there. The
  pupil may be a little to one side.
- **Nothing covers the arrow.** On a short screen the advice is at the very bottom and the notices are
  smaller, to leave it room. If it would still be under one of them, the scores or a button, it takes the
  nearest clear place, and points the same way.
- **The button acts as it's pressed,** so a second finger can work it during a dive.
- **Rivals' names make way for the arrow,** as they do for your ring.

The shelf and the record know nothing of hints.

### The workbench and the shelf

"Next eye" turns the pebble to each of its nine eyes in turn. The claimed ones come first, in the
order of claiming, with their finder and what the clock read, and the unclaimed ones follow, buried
and unflagged. A pebble first rests on your earliest eye, or on the first of that tour if you have
none. Turning it by hand takes over and hides the caption, and "Next eye" then goes on from the eye
that was last shown. Steering that's still held from the race doesn't count as turning it.

As the lid opens, the pebble goes on the shelf, which lasts between visits and is shared by this
browser's tabs. "Shelf", on the welcome and the workbench, shows it, and choosing a pebble puts that
on the workbench and its stone in the address.

- **The verdict waits for the save,** which is usually over before the lid is fully open. If the browser
  hasn't answered after ten seconds, the workbench says that the pebble isn't kept yet, and the save goes
  on, even into another race. Should it then fail, a notice says so.
- **The browser asks before the page is left** while a pebble is being saved, or "Keep this one" is
  offered. Once everything is saved, it doesn't.
- **"Kept on your shelf."** doesn't change when another tab removes that pebble.
- **Room.** The shelf holds twelve, and a thirteenth replaces the oldest that isn't a favorite. A
  pebble's age counts from when it was shelved, whatever the device's clock says, and its date is the
  day of its race.
- **"Keep this one"** is offered if all twelve are favorites, or the browser refuses to save, until
  another pebble takes the workbench or a race starts.
- **The record** counts each finished race once, whatever becomes of its pebble, and a shared win is
  a win. If the browser refuses to save a race, the page keeps trying while it's open, and the
  browser asks before it's closed.
- **A damaged pebble** is shown as damaged, can be removed, and takes up a place until it goes. If
  its label can still be read, it keeps its age and its mark. If not, it might be a favorite, so it's
  listed last and is never replaced.

## Working on it

    stet test           # runs the tests, some of them in Chromium (--scripts adds those in test/)
    stet prove          # proves the claims
    stet build && SITE=site/tmp/site slow/lid.py    # leaves as the lid opens, in real time (3 minutes)

The code is all in site/src, and app.stet is the place to start. A *scene* there is one race, from its
welcome to its workbench, or one look at a pebble from the shelf.

| | |
|-|-|
| rules/ | These are the agate, its wear, the grains and the rivals. race.stet steps a race, and has four parts: awarding.stet hands out eyes, fairness.stet defines what's fair, knocking.stet brings the knocks, and no_peeking.stet is the proof about rivals. |
| render/ | This has the camera, and a rasterizer that paints a stone as sheets of cut paper. |
| show/ | This is the race as it's presented, with its phases, moons, dust, advice, hints and the tour of the eyes. marks.stet says where things are drawn, and names.stet and uncovering.stet keep the names and the arrow clear, by the boxes of area.stet and figures.stet. |
| tumbler.stet | This is the Tumbler, the page's handle on those three folders, which run as Wasm. |
| stage.stet, easel.stet | The first is the frame loop, and the second sizes the canvas and draws on it. The processor paints the rock, so budget.stet gives a slow device fewer pixels. |
| draw/ | These use the canvas's pen, for the barrel, the workbench, grains, flags and the hint's arrow. |
| game.stet, notices.stet | The first is what the page knows about the scene, and the second shows the notices. |
| keys.stet, input/ | keys.stet decides what a key is for. input.stet gathers a frame's input from the keyboard, the pointers and the presses that are waiting. |
| shelf/ | keeping.stet sees a fresh pebble onto the shelf, and fate.stet says where it stands. room.stet decides which pebble goes, store.stet does the saving, and record.stet counts the races. |
| The rest | These are the views, such as the welcome, the dashboard and the results, and the sounds. |

Tests are beside the code, in .tests files, and share helpers.tests and layout.tests. The scripts in test/
drive the built site in Chromium, for what a page test can't do, such as a slow save or a stylus.

The page uses Stet's look, dialog, toasts, shortcuts, icons and gestures. It leaves out
extra/data_table, since the scoreboard is a ranked list of four with nothing to sort or filter and the
shelf is a row of pictures in a fixed order, and tooltips, since every button has its words on it.
