// A race between four grains of grit, over one agate in a tumbler.
import site
import widgets/dialog
import widgets/toasts
import ./dashboard { Caption, Dashboard }
import ./game
import ./input/first_touch
import ./input/keyboard
import ./input/pointers
import ./input/waiting
import ./keys
import ./results { Results }
import ./shelf/shelf
import ./shelf/shelf_view { Shelf }
import ./shelf/store
import ./stage { Stage }
import ./welcome { Welcome }

const config = site.Config { wasm: ["site/src/tumbler"] }

// These are the only ways to take a pebble off the shelf, or to write over one.
claim never uses store.remove except [shelf.ask_to_remove]
claim never uses store.put except [store.keep, store.mark]

// Only the keys and the button ask for a hint.
claim never uses waiting.ask_for_hint except [keys.press, dashboard.HintButton]

view Page() {
  <main
    class="dark"
    class.touched={first_touch.has_happened}
    on.keydown={keys.press(event)}
    on.keyup={keyboard.release(event)}
    on.pointerdown={pointers.press_anywhere(event)}
    on.pointerup={pointers.release(event)}
    on.pointercancel={pointers.release(event)}
  >
    <Stage key={game.scene_number}/>
    match game.latest.phase {
      :waiting => if not game.has_started { <Welcome/> }
      :racing => <Dashboard/>
      :hurrying => <Caption words="Every eye is claimed. Now for the polish…"/>
      :opening => <Caption words="The lid opens."/>
      :finished => <Results/>
    }
    if shelf.is_open { <Shelf/> }
    <dialog.ConfirmDialog/>
    <toasts.ToastList/>
  </main>
}
