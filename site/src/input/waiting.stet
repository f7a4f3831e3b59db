// The presses and the dragging that wait for the next frame, which takes each of them once.
import vectors { vec2 }
import ../render/camera { Point }

// They're one record, so that a new scene can't forget to drop one of them.
type Unused { drag: Point = vec2(0.0, 0.0), next_eyes: Int = 0, has_hint_press: Bool = false }

var unused = Unused {}

pub fn begin_scene() { @unused = Unused {} }

pub fn add_drag(pixels: Point) { @unused.drag += pixels }

pub fn take_drag() -> Point { replace(edit @unused.drag, vec2(0.0, 0.0)) }

pub fn ask_for_next_eye() { @unused.next_eyes += 1 }

pub fn take_next_eyes() -> Int { replace(edit @unused.next_eyes, 0) }

pub fn ask_for_hint() { @unused.has_hint_press = true }

pub fn take_hint_press() -> Bool { replace(edit @unused.has_hint_press, false) }
