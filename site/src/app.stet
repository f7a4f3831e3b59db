// A race between four grains of grit, over one agate in a tumbler.
import site
import ./game
import ./input
import ./stage { Stage }
import ./welcome { Welcome }

const config = site.Config { wasm: ["site/src/tumbler"] }

view Page() {
  <main
    class="dark"
    on.keydown={if game.latest.phase == :racing { input.press_key(event) }}
    on.keyup={input.release_key(event)}
  >
    <Stage/>
    if not game.has_started { <Welcome/> }
  </main>
}
