// A race between four grains of grit, over one agate in a tumbler.
import site
import widgets/shortcuts
import widgets/toasts
import ./dashboard { Caption, Dashboard }
import ./game
import ./input
import ./results { Results }
import ./sounds
import ./stage { Stage }
import ./welcome { Welcome }

const config = site.Config { wasm: ["site/src/tumbler"] }

type Shortcut = pause | mute

live commands = [
  shortcuts.Command { id: Shortcut.pause, label: "Pause", keys: "escape" },
  shortcuts.Command { id: Shortcut.mute, label: "Sound", keys: "m" },
]

var listener = shortcuts.Listener()

// Outside a race Space is left alone, so that it can work the buttons.
fn press_key(event: KeyEvent) {
  if game.latest.phase == :finished and event.code != "Space" { input.press_key(event) }
  if game.latest.phase != :racing or game.is_paused { return }
  match @listener.press(event, @commands) {
    some(:pause) => game.pause()
    some(:mute) => sounds.toggle()
    none => input.press_key(event)
  }
}

view Page() {
  <main class="dark" on.keydown={press_key(event)} on.keyup={input.release_key(event)}>
    <Stage key={game.round}/>
    match game.latest.phase {
      :waiting => if not game.has_started { <Welcome/> }
      :racing => <Dashboard/>
      :hurrying => <Caption words="Every eye is claimed. Now for the polish…"/>
      :opening => <Caption words="The lid opens."/>
      :finished => <Results/>
    }
    <toasts.ToastList/>
  </main>
}
