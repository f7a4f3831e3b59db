# Reviews

## 2027-01-08, of f44b7da

Two small bugs, both in how a hint is shown. I found no panic and no wrong score, and no pebble was lost
except in the case on plain http that README.md already gives.

### Bugs

1. **The page says "You keep your hint" after it has spent one.**
   - Input: at 320x568 with touch, start `/?stone=6` and don't steer. Tap "Hint" at 2:59, which gives
     the notice that no gold shows, and tap it again at 2:58.
   - Right: the second tap gives an arrow and costs a hint, so the page no longer says that there's no
     gold and that the hint is kept. README.md has that notice only for a press that brings no arrow.
   - Seen, three times of three: the count drops to 2 and the arrow shows, while "No unclaimed eye shows
     any gold yet. You keep your hint." stays until 2:56. It reads as the answer to the second tap.
     Tapping once a second did the same on stones 15, 19 and 30, on 30 beside a disabled "Hint 0".
2. **On a small phone, the knock warning hides the arrow.**
   - Input: the same two taps. It takes an arrow that points down the screen while a shadow is on you.
   - Right: the arrow shows beside the ring for its five seconds, and is easy to see (TICKET.md).
   - Seen: "A stone is coming down. Get out of its shadow!" takes two lines and is opaque. It covered up
     to four fifths of the arrow, leaving a sliver with no direction to read, while the hint's time ran.
     Here that lasted under a second, since the knock then landed. Stone 15 at 2:37 had it too.

### For the owner to decide

- **A hint often passes over the nearest unclaimed eye** (README.md's open question). Asking every second
  of 30 races, 36% of about 4,300 arrows led to another eye, nearly always because the nearest was buried.
  Another 4% of presses brought no arrow, and stone 16 had none for its first 13 seconds.
- **One arrow in ten ends too far from the pupil to claim it there.** The worst was 0.12 of the stone's
  radius off, and a dive claims within 0.07. The player has to read the rings for the rest.
- **On plain http, two tabs whose lids open together lose a pebble,** as README.md warns and TICKET.md
  accepts. It happened three times of three, and both tabs said "Kept on your shelf."
- **The workbench goes on saying "Kept on your shelf."** after another tab has removed that pebble.
- **A second finger can't press Pause** while the first holds Dive, though it can press "Hint".
- **The frame rate changes a race.** With hands off, Emery won stone 42 at 4 frames a second, and Garnet
  won it at 8 and at 20, by different scores. So one number gives the same agate, and not the same race.

### Tried, and found right

All of this was on the built site in Chromium, apart from the 30 races, which ran on the rules alone.

- **Hints:** H, a capital H, the mouse and a second finger, during a dive and just before a pause, and the
  button's place on five phone screens. A race with all three hints and one with none ended on the same
  picture and scores. In the 30 races, no hint was refused while an unclaimed eye showed gold.
- **The shelf:** thirteen real races, twelve favorites, "Keep this one" twice at once, a second tab
  marking and removing, refused saves and blocked storage, files cut short or emptied, a double tap on
  Remove, and a far time zone. A pebble taken down after a reload matched pixel for pixel at all nine eyes.
- **The rest:** nine odd addresses, a mouse button let go outside the window, and 11,000 random keys,
  touches, clicks, frames and window sizes, down to 1x1.

Not tried: another browser, real touch, or the sound.
