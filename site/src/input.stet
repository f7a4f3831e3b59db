// What the player is holding down, and where they're pointing.
import vectors { vec2 }
import extra/gestures
import ./render/camera { Point }
import ./show/show { Aim, Input, Phase }

type Command = left | right | up | down | dive

// Keys are named by position, so WASD is the same shape on every keyboard.
table command_for(code: Str) -> Command? {
  "ArrowLeft" or "KeyA"  => :left
  "ArrowRight" or "KeyD" => :right
  "ArrowUp" or "KeyW"    => :up
  "ArrowDown" or "KeyS"  => :down
  "Space"                => :dive
  else                   => none
}

pub fn is_control(code: Str) -> Bool { command_for(code) is not none }

// A thumb is at full throttle once it has slid this many pixels from where it landed.
const thumb_travel = 48.0

type Thumb { id: Int, start: Point }

var held_keys = Set<Text>()
var pointer_aim = Aim.nowhere
var thumb: Thumb? = none
var diving_pointers = Set<Int>()

// A device whose main pointer is a mouse gets the touch controls too, once a finger is used.
pub var has_touched = false

// This is for turning the finished stone.
var grip = gestures.Pointers()

// These outlast a pause or an open shelf, but not their race or pebble.
type SceneInput {
  // A key or a finger that's still down from an earlier scene isn't here, and does nothing.
  pressed_keys: Set<Text> = Set(),
  fingers: Set<Int> = Set(),
  unused_drag: Point = vec2(0.0, 0.0),
  unused_next_eyes: Int = 0,
  has_unused_hint_press: Bool = false,
}

var scene = SceneInput {}

pub fn begin_scene() {
  release_all()
  @scene = SceneInput {}
}

// Each call uses up the dragging and the presses of "Next eye" since the last.
pub fn for_frame() -> Input {
  keys = vec2(strength(:right) - strength(:left), strength(:down) - strength(:up))
  aim = if keys.normalize() is some(direction) { Aim.along(direction) } else { @pointer_aim }
  drag = replace(edit @scene.unused_drag, vec2(0.0, 0.0))
  next_eyes = replace(edit @scene.unused_next_eyes, 0)
  Input { aim, dive: @diving_pointers.size > 0 or is_held(:dive), drag, next_eyes }
}

pub fn ask_for_next_eye() { @scene.unused_next_eyes += 1 }

pub fn ask_for_hint() { @scene.has_unused_hint_press = true }

pub fn take_hint_press() -> Bool { replace(edit @scene.has_unused_hint_press, false) }

fn is_held(command: Command) -> Bool { @held_keys.any(code => command_for(code) == command) }

fn strength(command: Command) -> F64 {
  if is_held(command) { 1.0 } else { 0.0 }
}

// The page calls this for every key, even one that has nothing to steer yet.
pub fn notice_key(event: KeyEvent) {
  if not event.repeat { @scene.pressed_keys.add(event.code) }
}

// Steering by the keys takes over from the mouse, until that moves again.
pub fn press_key(event: KeyEvent) {
  command = command_for(event.code) else return
  if event.ctrl or event.meta or event.alt or not @scene.pressed_keys.has(event.code) { return }
  event.prevent_default()
  @held_keys.add(event.code)
  if command != :dive { @pointer_aim = :nowhere }
}

pub fn release_key(event: KeyEvent) { @held_keys.swap_remove(event.code) }

// The page calls this wherever a pointer is pressed, after that place's own handler.
pub fn notice_finger(event: PointerEvent) {
  if not event.touch { return }

  // As with the keys, any finger but one that dives takes over from the mouse.
  if @pointer_aim is :toward(_) and not @diving_pointers.has(event.id) { @pointer_aim = :nowhere }
  if not @has_touched { add_touch_controls_after_tap() }
}

pub fn add_touch_controls() { @has_touched = true }

// The touch help moves the buttons, so showing it sooner could make the tap miss.
action add_touch_controls_after_tap() {
  skip if running

  await Window.wait_for(["click", "contextmenu", "pointercancel"])
  @has_touched = true
}

pub fn press_pointer(event: PointerEvent, phase: Phase) {
  // A finger on the stone has no button to miss, and may stay down for the whole race.
  if event.touch {
    add_touch_controls()
    @scene.fingers.add(event.id)
  }

  if phase == :finished { @grip.press(event) } else if not event.touch { hold_dive(event) }

  move_pointer(event, phase)
}

pub fn move_pointer(event: PointerEvent, phase: Phase) {
  if @grip.move(event) is some(motion) { @scene.unused_drag += vec2(motion.dx, motion.dy) }

  at = vec2(event.x, event.y)
  if @scene.fingers.has(event.id) and @thumb is none and phase != :finished {
    @thumb = Thumb { id: event.id, start: at }
  }

  if not event.touch {
    @pointer_aim = :toward(at)
  } else if @thumb is some(thumb) and thumb.id == event.id {
    @pointer_aim = :along((at - thumb.start) / thumb_travel)
  }
}

pub fn release_pointer(event: PointerEvent) {
  @grip.cancel(event)
  @diving_pointers.swap_remove(event.id)
  @scene.fingers.swap_remove(event.id)
  if @thumb?.id == event.id {
    @thumb = none
    @pointer_aim = :nowhere
  }
}

pub fn hold_dive(event: PointerEvent) {
  if event.button == 0 { @diving_pointers.add(event.id) }
}

pub fn release_all() {
  @held_keys = Set()
  @grip = gestures.Pointers()
  @pointer_aim = :nowhere
  @thumb = none
  @diving_pointers = Set()
}
