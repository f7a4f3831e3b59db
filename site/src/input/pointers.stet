// The mouse, a stylus and fingers, which steer and dive in a race, and turn the finished pebble.
import vectors { vec2 }
import extra/gestures
import ../render/camera { Point }
import ../show/show { Aim, Phase }
import ./first_touch
import ./waiting

// A thumb is at full throttle once it has slid this many pixels from where it landed.
const thumb_travel = 48.0

type Thumb { id: Int, start: Point }

pub var aim = Aim.nowhere

// These came down on the stone in this scene, and haven't lifted. A pause doesn't forget them.
var fingers_on_stone = Set<Int>()

// This is the one of those fingers that steers. When there's none, the next to move becomes it.
var thumb: Thumb? = none
var diving = Set<Int>()

// This is for turning the finished stone.
var grip = gestures.Pointers()

pub fn press_stone(event: PointerEvent, phase: Phase) {
  // A finger on the stone has no button to miss, and may stay down for the whole race.
  if event.touch {
    first_touch.add_controls()
    @fingers_on_stone.add(event.id)
  }

  if phase == :finished { @grip.press(event) } else if not event.touch { hold_dive(event) }

  move_on_stone(event, phase)
}

// The page calls this wherever a pointer is pressed, after that place's own handler.
pub fn press_anywhere(event: PointerEvent) {
  if not event.touch { return }

  // As with the keys, any finger but one that dives takes over from the mouse.
  if @aim is :toward(_) and not @diving.has(event.id) { @aim = :nowhere }
  if not first_touch.has_happened { first_touch.add_controls_after_tap() }
}

pub fn move_on_stone(event: PointerEvent, phase: Phase) {
  if @grip.move(event) is some(motion) { waiting.add_drag(vec2(motion.dx, motion.dy)) }

  at = vec2(event.x, event.y)
  if @fingers_on_stone.has(event.id) and @thumb is none and phase != :finished {
    @thumb = Thumb { id: event.id, start: at }
  }

  if not event.touch {
    @aim = :toward(at)
  } else if @thumb is some(thumb) and thumb.id == event.id {
    @aim = :along((at - thumb.start) / thumb_travel)
  }
}

pub fn hold_dive(event: PointerEvent) {
  if event.button == 0 { @diving.add(event.id) }
}

pub fn is_diving() -> Bool { @diving.size > 0 }

// Steering by the keys takes over from a pointer, until that moves again.
pub fn give_way_to_keys() { @aim = :nowhere }

pub fn release(event: PointerEvent) {
  @grip.cancel(event)
  @diving.swap_remove(event.id)
  @fingers_on_stone.swap_remove(event.id)
  if @thumb?.id == event.id {
    @thumb = none
    @aim = :nowhere
  }
}

pub fn release_all() {
  @grip = gestures.Pointers()
  @aim = :nowhere
  @thumb = none
  @diving = Set()
}

pub fn begin_scene() {
  release_all()
  @fingers_on_stone = Set()
}
