// The keys that steer and dive.
import vectors { vec2 }
import ../render/camera { Point }
import ./pointers

type Command = left | right | up | down | dive

// Keys are named by position, so WASD is the same shape on every keyboard.
table command_for(code: Str) -> Command? {
  "ArrowLeft" or "KeyA"  => :left
  "ArrowRight" or "KeyD" => :right
  "ArrowUp" or "KeyW"    => :up
  "ArrowDown" or "KeyS"  => :down
  "Space"                => :dive
  else                   => none
}

pub fn is_control(code: Str) -> Bool { command_for(code) is not none }

// These are steering or diving right now.
var held = Set<Text>()

// These have gone down at some time in this scene, and only they can be held. That's how a key
// that's still down after the welcome or a pause steers as it repeats, while one that's still down
// from an earlier scene doesn't.
var pressed_in_scene = Set<Text>()

// Call this for every key and every repeat, even when there's nothing to steer.
pub fn press(event: KeyEvent, can_steer: Bool) {
  command = command_for(event.code) else return
  if not event.repeat { @pressed_in_scene.add(event.code) }
  if not can_steer or not @pressed_in_scene.has(event.code) { return }
  if event.ctrl or event.meta or event.alt { return }
  event.prevent_default()
  @held.add(event.code)
  if command != :dive { pointers.give_way_to_keys() }
}

pub fn release(event: KeyEvent) { @held.swap_remove(event.code) }

pub fn release_all() { @held = Set() }

pub fn begin_scene() {
  release_all()
  @pressed_in_scene = Set()
}

// This is none if no key is steering, or if they cancel out.
pub fn direction() -> Point? {
  vec2(strength(:right) - strength(:left), strength(:down) - strength(:up)).normalize()
}

pub fn is_diving() -> Bool { is_held(:dive) }

fn is_held(command: Command) -> Bool { @held.any(code => command_for(code) == command) }

fn strength(command: Command) -> F64 {
  if is_held(command) { 1.0 } else { 0.0 }
}
