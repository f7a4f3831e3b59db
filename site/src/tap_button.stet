// A button that any finger can tap. A browser sends no click while another finger is down, so a
// finger acts as it lifts, and is kept from clicking as well. A stylus still clicks, though a
// tablet sends a touchstart for it too.
import ./input/first_touch

pub view TapButton(on.press, children: view(), ...button) {
  var fingers = Set<Int>()

  fn lift(event: PointerEvent) {
    if not @fingers.has(event.id) { return }
    @fingers.swap_remove(event.id)
    first_touch.add_controls()
    if 0.0 <= event.x <= event.width and 0.0 <= event.y <= event.height { on.press() }
  }

  <button
    on.click={on.press()}
    on.touchstart={if @fingers.size > 0 { event.prevent_default() }}
    on.pointerdown={if event.touch { @fingers.add(event.id) }}
    on.pointerup={lift(event)}
    on.pointercancel={@fingers.swap_remove(event.id)}
    ...
  >
    children()
  </button>
}
