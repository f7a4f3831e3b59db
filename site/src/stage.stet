// The canvas, and the loop that advances and draws the tumbler on it.
import browser
import vectors { vec2 }
import ./budget { Budget }
import ./draw/arrow
import ./draw/barrel
import ./draw/flags
import ./draw/grains
import ./draw/rock { RockLayer }
import ./draw/shapes { Pen }
import ./draw/specks
import ./draw/workbench
import ./game
import ./input/input
import ./input/pointers
import ./input/waiting
import ./notices
import ./render/camera { Point }
import ./shelf/keeping
import ./shelf/pebble_file { Contents }
import ./shelf/shelf
import ./show/names { Area }
import ./tumbler { Frame, Tumbler }

// A hidden tab gets no frames, so a long gap counts as a short one.
const longest_frame_ms = 250.0

pub view Stage() {
  <canvas
    class.turnable={game.latest.phase == :finished}
    role="img"
    aria-label={description()}
    on.mount={await run(element)}
    on.pointerdown={pointers.press_stone(event, game.latest.phase)}
    on.pointermove={pointers.move_on_stone(event, game.latest.phase)}
  ></canvas>
}

fn description() -> Text {
  match game.latest.phase {
    :waiting => "A rough gray agate in a tumbler"
    :racing if game.latest.is_diving => "Your grain diving into the agate"
    :racing => "Your grain skimming the agate"
    :hurrying => "Your agate, taking its polish"
    :opening | :finished => "Your polished agate on the workbench"
  }
}

fn run(canvas: HTMLCanvasElement) {
  // A scene keeps one Tumbler, and so one stone, from its first frame to its last.
  claim Tumbler.new.calls.size <= 1

  // It puts at most one pebble on the shelf, and one race in the record.
  claim keeping.finish_race.calls.size <= 1

  // A hint is only spent for a press.
  claim before Tumbler.ask_for_hint(_) { last waiting.take_hint_press returned true }

  pen = canvas.get_context("2d", alpha: false) else return
  var machine = Tumbler(game.stone_number, shelved: game.taken_down)
  var layer = RockLayer(1, 1), allowance = Budget()
  var is_race_over = game.taken_down is not none
  var last_frame = await Window.next_frame()
  loop {
    invariant keeping.finish_race.calls.size <= (if is_race_over { 1 } else { 0 })

    now = await Window.next_frame()
    seconds = min(now - last_frame, longest_frame_ms) / 1000.0
    last_frame = now
    size_before = (canvas.width, canvas.height)
    screen = fit_to_window(canvas, pen)

    // Painting holds up a save, so the picture also stands still while the verdict waits for one.
    is_still = game.is_paused or shelf.is_open or game.holds_back_verdict(machine.status())

    // A still picture only has to be drawn again if a new size has wiped it.
    if is_still and (canvas.width, canvas.height) == size_before { continue }
    if game.has_started { machine.start() }
    if not is_still {
      if waiting.take_hint_press() { notices.answer_hint_press(machine.ask_for_hint()) }
      events = machine.advance(input.for_frame(), seconds, screen)
      game.report(machine.status(), events)
    }

    if not is_race_over and game.latest.phase is :opening | :finished {
      is_race_over = true
      left = Contents { pebble: machine.pebble(), picture: machine.portrait() }
      keeping.finish_race(game.stone_number, left)
    }

    // The arrow has to clear this frame's advice and notices, and not the last one's.
    await next_draw()
    began = Clock.monotonic()
    frame = machine.frame(screen, allowance.sharpness(screen, pixel_density()), covers: covers())
    draw(pen, frame, edit layer, screen)
    allowance.record(Clock.monotonic() - began)
  }
}

// Where the page lies over the canvas, which fills the window.
fn covers() -> List<Area> {
  document.query_selector_all(".advice span, .toast, .tally, .dashboard button").map(element => {
    box = element.get_bounding_client_rect()
    Area { left: box.left, top: box.top, right: box.right, bottom: box.bottom }
  })
}

fn pixel_density() -> F64 { min(window.device_pixel_ratio, 2.0) }

// Returns the canvas's size in CSS pixels, and sets the pen to draw in those.
fn fit_to_window(canvas: HTMLCanvasElement, pen: Pen) -> Point {
  screen = vec2(F64(max(canvas.client_width, 1)), F64(max(canvas.client_height, 1)))
  density = pixel_density()
  (width, height) = ((screen.x * density).to_int_clamped(), (screen.y * density).to_int_clamped())
  if canvas.width != width or canvas.height != height {
    canvas.width = width
    canvas.height = height
  }

  pen.set_transform(density, 0, 0, density, 0, 0)
  screen
}

fn draw(pen: Pen, frame: Frame, edit layer: RockLayer, screen: Point) {
  marks = frame.marks
  if marks.lid_openness < 1.0 { barrel.draw(pen, screen, marks.seconds) }
  if marks.lid_openness > 0.0 { workbench.draw(pen, screen, marks.lid_openness) }
  layer.draw(pen, frame, screen)
  for speck in marks.specks { specks.draw(pen, speck) }
  for flag in marks.flags { flags.draw(pen, flag) }
  for grain in marks.grains { grains.draw(pen, grain, marks.seconds) }
  if marks.arrow is some(hint) { arrow.draw(pen, hint) }
  for name in marks.names { grains.draw_name(pen, name) }
}
