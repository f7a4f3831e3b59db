# Reviews

## 2027-01-08, of f44b7da

Two small bugs, both in how a hint is shown. I found no panic and no wrong score, and no pebble was lost
except in the case on plain http that README.md already gives.

### Bugs

1. **The page says "You keep your hint" after it has spent one.**
   - Input: at 320x568 with touch, start `/?stone=6` and don't steer. Tap "Hint" at 2:59, which gives
     the notice that no gold shows, and tap it again at 2:58.
   - Right: the second tap gives an arrow and costs a hint, so the page no longer says that there's no
     gold and that the hint is kept. README.md has that notice only for a press that brings no arrow.
   - Seen, three times of three: the count drops to 2 and the arrow shows, while "No unclaimed eye shows
     any gold yet. You keep your hint." stays until 2:56. It reads as the answer to the second tap.
     Tapping once a second did the same on stones 15, 19 and 30, on 30 beside a disabled "Hint 0".
2. **On a small phone, the knock warning hides the arrow.**
   - Input: the same two taps. It takes an arrow that points down the screen while a shadow is on you.
   - Right: the arrow shows beside the ring for its five seconds, and is easy to see (TICKET.md).
   - Seen: "A stone is coming down. Get out of its shadow!" takes two lines and is opaque. It covered up
     to four fifths of the arrow, leaving a sliver with no direction to read, while the hint's time ran.
     Here that lasted under a second, since the knock then landed. Stone 15 at 2:37 had it too.

### For the owner to decide

- **A hint often passes over the nearest unclaimed eye** (README.md's open question). Asking every second
  of 30 races, 36% of about 4,300 arrows led to another eye, nearly always because the nearest was buried.
  Another 4% of presses brought no arrow, and stone 16 had none for its first 13 seconds.
- **One arrow in ten ends too far from the pupil to claim it there.** The worst was 0.12 of the stone's
  radius off, and a dive claims within 0.07. The player has to read the rings for the rest.
- **On plain http, two tabs whose lids open together lose a pebble,** as README.md warns and TICKET.md
  accepts. It happened three times of three, and both tabs said "Kept on your shelf."
- **The workbench goes on saying "Kept on your shelf."** after another tab has removed that pebble.
- **A second finger can't press Pause** while the first holds Dive, though it can press "Hint".
- **The frame rate changes a race.** With hands off, Emery won stone 42 at 4 frames a second, and Garnet
  won it at 8 and at 20, by different scores. So one number gives the same agate, and not the same race.

### Tried, and found right

All of this was on the built site in Chromium, apart from the 30 races, which ran on the rules alone.

- **Hints:** H, a capital H, the mouse and a second finger, during a dive and just before a pause, and the
  button's place on five phone screens. A race with all three hints and one with none ended on the same
  picture and scores. In the 30 races, no hint was refused while an unclaimed eye showed gold.
- **The shelf:** thirteen real races, twelve favorites, "Keep this one" twice at once, a second tab
  marking and removing, refused saves and blocked storage, files cut short or emptied, a double tap on
  Remove, and a far time zone. A pebble taken down after a reload matched pixel for pixel at all nine eyes.
- **The rest:** nine odd addresses, a mouse button let go outside the window, and 11,000 random keys,
  touches, clicks, frames and window sizes, down to 1x1.

Not tried: another browser, real touch, or the sound.

## 2027-01-08, second review, of fd217d5

The code is the same, so all of the above still stands. I looked where that review didn't, and found
one bug that loses a pebble, and a small one in the keys.

### Bugs

1. **A finished race's pebble is lost, without warning, if the player moves on in the next few seconds.**
   - Input: open `/?stone=7` at 1280x720 with an empty shelf, start, and let the race run in real time.
     One second after "The lid opens." appears, reload or close the tab. Then open the shelf.
   - Right: stone 7 is there. README.md says "As the lid opens, the pebble goes on the shelf", and a test
     in keeping.tests has it survive a reload a quarter of a second in.
   - Seen: "1 race finished" over "The shelf is empty. Finish a race, win or lose, and its pebble is
     kept here." The browser didn't ask before leaving. That was two times of two, and six of six in
     fast-forwarded races that were left 0.1 to 1 s in. A reload at the very start lost the race from the
     record too. Waiting for "Kept on your shelf.", which took 2.3 s, kept the pebble.
   - It lasts into the workbench. At 390x844 with touch, closing the tab as the verdict appeared lost the
     pebble. With the processor slowed four times (5 frames a second), "Kept on your shelf." came 10 s
     after the verdict, and closing the tab 2 s after the verdict lost the pebble.
   - It needs no reload if all twelve are favorites. On that slow phone I tapped "Tumble another stone"
     2 s after the verdict. "The shelf is full" and "Keep this one", which README.md promises, had not
     appeared and never did. The record went up to 13, and the pebble was gone.
   - These times are from Chromium without a GPU, at 23 frames a second when it wasn't slowed. A faster
     device may have a shorter gap.
2. **On the Workman keyboard layout, steering right spends the hints.**
   - Input: on stone 7, from about 2:46, steer right three times with WASD, holding the key for 5.5 s
     each time. In that layout the key in D's place types "h", so I sent code `KeyD` with key `h`.
   - Right: steering costs no hint. WASD is meant to work by position on every keyboard.
   - Seen: each press spent one, and none was left by 2:30. The arrows and the mouse are a way round it.

### For the owner to decide

- **H and M do nothing on a Russian layout,** though the help names them. Their buttons are the only way.
- **A stylus dives whenever it touches the stone,** as a mouse button does. A tablet's help says "Drag
  anywhere to steer. Hold Dive to dig".

### Tried, and found right

This was on the built site in Chromium, apart from the 300 races, which ran on the rules alone.

- **The shelf:** a tab that's really hidden with its shelf open while another marks and saves, Back to a
  cached page after another tab's race, opening and closing it 30 times in quick succession, killing the
  browser just after "Kept on your shelf.", and clearing the site's data while a pebble waits. A double
  click or tap on "Shelf" or "Remove it" doesn't press what comes up under it.
- **The record:** 5,000 races add up. Two damaged ones were left out, and did no harm to the rest.
- **Sound, measured at the output:** it's silent on the welcome, in a pause, on the workbench and when
  muted, also by another tab or before a reload. Its loudest peak was under half of full scale.
- **Controls:** switching tabs in flight, Esc with Space or the mouse held, and all three hints by Enter.
- **The picture:** two claims announced at once on four phone screens, 5120x1440, large text and forced
  colors. Memory stayed level from the 25th to the 300th "Pick another stone".
- **The rules:** 300 whole races with random flying, on stones from across the range. None panicked,
  began with an open pupil, had gold away from an eye or ended with rind. On each pebble, the claimed
  pupils showed and the unclaimed ones were buried.

Not tried: another browser, a real phone, keyboard or stylus, a screen reader, or listening to the sound.
