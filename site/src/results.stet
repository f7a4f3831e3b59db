import ./game
import ./input/waiting
import ./race_clock
import ./scoreboard { Scoreboard }
import ./shelf/keeping
import ./shelf/shelf_view { ShelfButton }
import ./show/tour { Stop }
import ./verdict { verdict }

pub view Results() {
  live unclaimed = game.latest.finders.count(finder => finder is none)

  // The sheet takes the focus, since a button would be pressed by a player who's still diving.
  <section class="sheet results" tabindex="-1" autofocus>
    <p class="kicker">"Stone no. {game.stone_number}, polished"</p>
    <div class="words">
      <h1>{verdict(game.latest.finders)}</h1>
      <Scoreboard/>
      if @unclaimed > 0 {
        <p class="unclaimed">"{@unclaimed.with_noun("eye", "eyes")} went unclaimed."</p>
      }
      <p class="help">
        "This is the very stone that you flew over. Drag it, or use the arrows, to turn it."
      </p>
    </div>
    if keeping.workbench_fate is some(fate) {
      <div class="fate">
        <p role="status">{fate.words()}</p>
        if keeping.can_try_again {
          <button on.click={keeping.keep_this_one()}>"Keep this one"</button>
        }
      </div>
    }
    <div class="pair">
      <button on.click={waiting.ask_for_next_eye()}>"Next eye"</button>
      <ShelfButton/>
    </div>
    <div class="again">
      <button class="primary" on.click={game.tumble_another()}>"Tumble another stone"</button>
      <button on.click={game.tumble_again()}>"Race this one again"</button>
    </div>
  </section>
  <p class="eye-caption" role="status">
    if game.latest.eye_shown is some(stop) { <span>{caption(stop)}</span> }
  </p>
}

fn caption(stop: Stop) -> Text {
  match stop {
    :claimed(made) =>
      "{made.finder.label} found this one at {race_clock.reading(made.seconds_left)}"
    :unclaimed(_) => "Nobody found this one"
  }
}
