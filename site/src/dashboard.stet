// What lies over the picture during a race.
import icons { Icon }
import ./game
import ./game_dialog { GameDialog }
import ./input/pointers
import ./input/waiting
import ./race_clock
import ./scoreboard { Scoreboard }
import ./sounds
import ./tap_button { TapButton }
import ./welcome { ControlsHelp }

pub view Dashboard() {
  live unclaimed = game.latest.finders.count(finder => finder is none)

  <div class="dashboard">
    <div class="tally">
      <header>
        <p role="timer">{race_clock.reading(game.latest.seconds_left)}</p>
        <p class="unclaimed">"{@unclaimed.with_noun("eye", "eyes")} left"</p>
      </header>
      <Scoreboard/>
    </div>
    <div class="switches">
      <TapButton on.press={sounds.toggle()}>
        if sounds.is_on {
          <Icon name={icons.volume_2}/>"Sound on"
        } else {
          <Icon name={icons.volume_x}/>"Sound off"
        }
      </TapButton>
      <TapButton on.press={game.pause()}><Icon name={icons.pause}/>"Pause"</TapButton>
      <HintButton left={game.latest.hints_left}/>
    </div>
    <p class="advice in-flight" role="status">
      if game.latest.advice is some(advice) {
        <span class.urgent={advice == :shadow}>{advice.words}</span>
      }
    </p>
    <button
      class="dive touch-only"
      on.pointerdown={pointers.hold_dive(event)}
      on.pointerleave={pointers.release(event)}
      on.contextmenu={event.prevent_default()}
    >
      "Dive"
    </button>
  </div>
  if game.is_paused {
    <GameDialog class="paused" aria-label="Paused" on.close={game.resume()}>
      <h2>"The tumbler is paused"</h2>
      <p class="kicker">"Stone no. {game.stone_number}"</p>
      <ControlsHelp/>
      <TapButton class="primary" autofocus on.press={game.resume()}>"Resume"</TapButton>
    </GameDialog>
  }
}

// A browser sends no click for a second finger, so this acts on the press, and a click only counts
// if no pointer made it. A disabled button swallows the pointer's events, so the box takes those.
view HintButton(left: Int) {
  <div
    class="hint"
    on.pointerdown={if event.button == 0 { waiting.ask_for_hint() }}
    on.contextmenu={event.prevent_default()}
  >
    <button
      aria-label="Hint, {left} left"
      disabled={left == 0}
      on.click={if event.click_count == 0 { waiting.ask_for_hint() }}
    >
      <Icon name={icons.lightbulb}/>"Hint"<b>"{left}"</b>
    </button>
  </div>
}

pub view Caption(words: Str) {
  <div class="dashboard"><p class="advice" role="status"><span>{words}</span></p></div>
}
