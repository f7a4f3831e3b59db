// Gathers what the keys, the pointers and the buttons have asked for, a frame at a time.
import ../show/show { Aim, Input }
import ./keyboard
import ./pointers
import ./waiting

// Each call uses up the dragging and the presses of "Next eye" since the last.
pub fn for_frame() -> Input {
  Input {
    aim: if keyboard.direction() is some(direction) { Aim.along(direction) } else { pointers.aim },
    dive: pointers.is_diving() or keyboard.is_diving(),
    drag: waiting.take_drag(),
    next_eyes: waiting.take_next_eyes(),
  }
}

// A key or a finger that's really still down can take hold again, as it repeats or moves.
pub fn release_all() {
  keyboard.release_all()
  pointers.release_all()
}

// No press or drag carries over. What's still down does nothing until it's pressed again.
pub fn begin_scene() {
  keyboard.begin_scene()
  pointers.begin_scene()
  waiting.begin_scene()
}
