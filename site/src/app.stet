// A race between four grains of grit, over one agate in a tumbler.
import site
import widgets/dialog
import widgets/toasts
import ./dashboard { Caption, Dashboard }
import ./game
import ./input
import ./keys
import ./results { Results }
import ./shelf/shelf
import ./shelf/shelf_view { Shelf }
import ./shelf/store
import ./stage { Stage }
import ./welcome { Welcome }

const config = site.Config { wasm: ["site/src/tumbler"] }

// These are the only ways to take a pebble off the shelf, or to write over one.
claim never uses store.remove except [shelf.ask_to_remove]
claim never uses store.put except [store.keep, store.mark]

// Only the keys and the button ask for a hint.
claim never uses input.ask_for_hint except [keys.press, dashboard.HintButton]

view Page() {
  <main
    class="dark"
    class.touched={input.has_touched}
    on.keydown={keys.press(event)}
    on.keyup={input.release_key(event)}
    on.pointerdown={input.notice_finger(event)}
    on.pointerup={input.release_pointer(event)}
    on.pointercancel={input.release_pointer(event)}
  >
    <Stage key={game.scene_number}/>
    match game.latest.phase {
      :waiting => if not game.has_started { <Welcome/> }
      :racing => <Dashboard/>
      :hurrying => <Caption words="Every eye is claimed. Now for the polish…"/>
      :opening => <Caption words="The lid opens."/>
      :finished => <Results/>
    }
    if shelf.is_open { <Shelf/> }
    <dialog.ConfirmDialog/>
    <toasts.ToastList/>
  </main>
}
