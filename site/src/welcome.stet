import ./game
import ./shelf/shelf_view { ShelfButton }
import ./sounds

pub view Welcome() {
  <section class="sheet welcome">
    <p class="kicker">"Stone no. {game.stone_number}"</p>
    <div class="words">
      <h1>"Grit Over Agate Country"</h1>
      <p>
        "You're a speck of grit in a garage tumbler, and this agate is your planet. Nine eyes are buried in it. Claim the most before the lid opens, and beware: three rivals will happily finish your digging."
      </p>
      <ol class="steps">
        <li><strong>"Dive"</strong>" to scour a valley through the layers."</li>
        <li>
          <strong>"Read the bands."</strong>
          " They crowd and curve around an eye, then turn gold. Drill there."
        </li>
        <li><strong>"Swerve"</strong>" when a shadow spreads."</li>
      </ol>
    </div>
    <button class="primary" autofocus on.click={game.start()}>"Start the tumbler"</button>
    <div class="pair">
      <button on.click={game.tumble_another()}>"Pick another stone"</button>
      <ShelfButton/>
    </div>
    <ControlsHelp/>
  </section>
}

pub view ControlsHelp() {
  <p class="help mouse-only">
    "Steer with the mouse, the arrows or WASD. Hold the mouse button or Space to dive. To drill, let go of the arrows or point at your grain. H gives a hint, Esc pauses, and M {if sounds.is_on { "mutes" } else { "unmutes" }}."
  </p>
  <p class="help touch-only">
    "Drag anywhere to steer. Hold Dive to dig, and stop steering to drill."
  </p>
}
