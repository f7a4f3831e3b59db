// The canvas, and the loop that advances and draws the tumbler on it.
import browser
import ./easel { Easel }
import ./game
import ./input/input
import ./input/pointers
import ./input/waiting
import ./notices
import ./render/camera { Point }
import ./shelf/keeping
import ./shelf/pebble_file { Contents }
import ./tumbler { Tumbler }

// A hidden tab gets no frames, so a long gap counts as a short one.
const longest_frame_ms = 250.0

pub view Stage() {
  <canvas
    class.turnable={game.latest.phase == :finished}
    role="img"
    aria-label={description()}
    on.mount={await run(element)}
    on.pointerdown={pointers.press_stone(event, game.latest.phase)}
    on.pointermove={pointers.move_on_stone(event, game.latest.phase)}
  ></canvas>
}

fn description() -> Text {
  match game.latest.phase {
    :waiting => "A rough gray agate in a tumbler"
    :racing if game.latest.is_diving => "Your grain diving into the agate"
    :racing => "Your grain skimming the agate"
    :hurrying => "Your agate, taking its polish"
    :opening | :finished => "Your polished agate on the workbench"
  }
}

fn run(canvas: HTMLCanvasElement) {
  // A scene keeps one Tumbler, and so one stone, from its first frame to its last.
  claim Tumbler.new.calls.size <= 1

  // It puts at most one pebble on the shelf, and one race in the record.
  claim keeping.finish_race.calls.size <= 1

  // A hint is only spent for a press.
  claim before Tumbler.ask_for_hint(_) { last waiting.take_hint_press returned true }

  var easel = Easel.for_canvas(canvas) else return
  var machine = Tumbler(game.stone_number, shelved: game.taken_down)
  var has_pebble_to_keep = game.taken_down is none
  var last_frame = await Window.next_frame()
  loop {
    invariant keeping.finish_race.calls.size <= (if has_pebble_to_keep { 0 } else { 1 })

    seconds = seconds_since(edit last_frame, await Window.next_frame())
    was_wiped = easel.fit_to_window()

    // A still picture only has to be drawn again if a new size has wiped it.
    if game.is_still and not was_wiped { continue }
    if not game.is_still { play(edit machine, seconds, easel.screen) }

    // This happens once in a race, as the lid opens.
    if has_pebble_to_keep and game.latest.phase is :opening | :finished {
      has_pebble_to_keep = false
      keep_pebble(machine)
    }

    // The arrow has to clear this frame's advice and notices, and not the last one's.
    await next_draw()
    easel.paint(edit machine)
  }
}

fn seconds_since(edit last_frame: F64, now: F64) -> F64 {
  min(now - replace(edit last_frame, now), longest_frame_ms) / 1000.0
}

// Gives the Tumbler what the player has done since the last frame, and reports what came of it.
fn play(edit machine: Tumbler, seconds: F64, screen: Point) {
  if game.has_started { machine.start() }
  if waiting.take_hint_press() { notices.answer_hint_press(machine.ask_for_hint()) }
  events = machine.advance(input.for_frame(), seconds, screen)
  game.report(machine.status(), events)
}

fn keep_pebble(machine: Tumbler) {
  left = Contents { pebble: machine.pebble(), picture: machine.portrait() }
  keeping.finish_race(game.stone_number, left)
}
