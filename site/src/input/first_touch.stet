// A device whose main pointer is a mouse gets the touch controls too, once a finger is used.
pub var has_happened = false

pub fn add_controls() { @has_happened = true }

// The touch help moves the buttons, so showing it sooner could make the tap miss.
pub action add_controls_after_tap() {
  skip if running

  await Window.wait_for(["click", "contextmenu", "pointercancel"])
  add_controls()
}
