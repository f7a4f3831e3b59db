// A race between four grains of grit, over one agate in a tumbler.
import site
import widgets/shortcuts
import widgets/toasts
import ./dashboard { Dashboard }
import ./game
import ./input
import ./stage { Stage }
import ./welcome { Welcome }

const config = site.Config { wasm: ["site/src/tumbler"] }

type Shortcut = | pause

live commands = [shortcuts.Command { id: Shortcut.pause, label: "Pause", keys: "escape" }]
var listener = shortcuts.Listener()

// Outside a race the keys are left alone, so that they can work the buttons.
fn press_key(event: KeyEvent) {
  if game.latest.phase != :racing or game.is_paused { return }
  match @listener.press(event, @commands) {
    some(:pause) => game.pause()
    none => input.press_key(event)
  }
}

view Page() {
  <main class="dark" on.keydown={press_key(event)} on.keyup={input.release_key(event)}>
    <Stage/>
    if not game.has_started { <Welcome/> }
    if game.latest.phase == :racing { <Dashboard/> }
    <toasts.ToastList/>
  </main>
}
