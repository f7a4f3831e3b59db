import test_tabs { BoundingBox, BrowserTab, TestColor, becomes_true, css, wait }
import vectors { vec2 }
import ./render/camera { Point }
import ./render/raster { Raster }
import ./rules/bands
import ./rules/race { Race }
import ./rules/racer { Racer }
import ./show/hints { Hints }
import ./show/marks
import ./show/show { Input, Show }
import ./helpers {
  caption_shown, clock, fill_shelf, fly_to_end, has_dive_button, open_game, shown_number,
  shows_stone, start_race,
}
import ./layout { are_clear_of, are_in_view_and_apart, are_inside, screens_that_fail }

// These points are all on the whole stone, in a window of 640 by 480.
fn stone_colors(tab: BrowserTab) -> List<TestColor> {
  [410.0, 450.0, 490.0, 530.0].map(x => tab.color_at(css("canvas"), x, 250.0))
}

// Only a flag has exactly a rival's color.
fn shows_a_flag(tab: BrowserTab) -> Bool {
  for y in 80..420 by 9 {
    for x in 270..600 by 20 {
      color = tab.color_at(css("canvas"), F64(x), F64(y))
      written = "#{color.r.hex(2)}{color.g.hex(2)}{color.b.hex(2)}"
      if Racer.all.any(racer => racer != :you and written == "{racer.color}") { return true }
    }
  }

  false
}

test "a race ends on the workbench, where the stone can be turned and raced again" with test_tabs {
  set_time_limit(10m)
  tab = start_race()
  tab.tap(css("canvas"))
  tab.key_down("space")
  tab.resize(320, 200)
  wait(100s)
  expect becomes_true(75s, () => tab.is_visible("Every eye is claimed. Now for the polish…"))
  expect becomes_true(6s, () => tab.is_visible("The lid opens."))
  expect becomes_true(3s, () => tab.is_visible("Stone no. 7, polished"))
  tab.resize(640, 480)

  // A player who was still diving mustn't press a button by accident.
  tab.key_up("space")
  tab.press("space")
  wait(1s)
  expect tab.name_of(css("canvas")) == "Your polished agate on the workbench"
  bench = tab.color_at(css("canvas"), 400.0, 460.0)
  expect bench.r > bench.g > bench.b
  expect shows_a_flag(tab)

  names = tab.texts(css(".scoreboard li > :first-child"))
  scores = tab.texts(css(".scoreboard b")).filter_map(text => text.to_int())
  expect scores.size == 4 and scores == scores.sorted().reversed()
  expect tab.count(css(".pips i")) == scores.sum()
  expect tab.has_text(css("h1"), names[0])
  left = 9 - scores.sum()
  expect tab.texts(css(".unclaimed")).join("")
    == (if left == 0 { "" } else { "{left.with_noun("eye", "eyes")} went unclaimed." })

  tab.point_at(css("canvas"), 400.0, 250.0)
  tab.pointer_down()
  tab.point_at(css("canvas"), 500.0, 250.0)
  tab.pointer_up()
  wait(1s)
  held = stone_colors(tab)
  tab.point_at(css("canvas"), 400.0, 100.0)
  wait(1s)
  expect stone_colors(tab) == held
  tab.key_down("left")
  wait(1s)
  expect stone_colors(tab) != held

  is_same_stone = each(true, false)
  tab.click(if is_same_stone { "Race this one again" } else { "Tumble another stone" })
  wait(1s)
  expect clock(tab) == "3:00" and tab.is_visible("9 eyes left") and has_dive_button(tab)
  expect shows_stone(tab, 7, has_started: true) == is_same_stone
  tab.press("escape")
  expect (tab.texts(css("dialog .kicker"))[0] == "Stone no. 7") == is_same_stone
}

// The main pointer is a mouse, and every step is taken by a finger.
test "after a race, the address names the next stone, and a reload gives that one" with test_tabs {
  set_time_limit(5m)
  tab = open_game(address: "/?stone=42")
  tab.tap("Start the tumbler")
  fly_to_end(tab)
  expect tab.is_visible("Stone no. 42, polished") and tab.address() == "/?stone=42"

  is_same_stone = each(true, false)
  tab.tap(if is_same_stone { "Race this one again" } else { "Tumble another stone" })
  link = tab.address()
  wait(1s)
  expect has_dive_button(tab)
  tab.tap("Pause")
  number = shown_number(tab)
  expect (number == 42) == is_same_stone
  expect link == "/?stone={number}" and shows_stone(tab, number, has_started: true)

  tab.reload()
  wait(1s)
  expect tab.is_visible("Start the tumbler")
  expect shown_number(tab) == number and shows_stone(tab, number)
}

// Left to themselves, the rivals miss one of this stone's eyes, so the race runs its full time.
fn race_to_last_second(has_touch: Bool = false) -> BrowserTab {
  tab = open_game(address: "/?stone=33", has_touch: has_touch)
  tab.resize(320, 200)
  tab.press("enter")
  wait(181s)
  tab
}

test "when time runs out, the results say how many eyes went unclaimed" with test_tabs {
  set_time_limit(5m)
  tab = race_to_last_second()
  expect clock(tab) == "0:01" and tab.is_visible("1 eye left")
  wait(3s)
  expect tab.is_visible("1 eye went unclaimed.") and tab.count(css(".pips i")) == 8
}

test "a finger that outlasts the Dive button lets go, wherever it lifts" with test_tabs {
  set_time_limit(5m)
  tab = race_to_last_second(has_touch: true)
  tab.resize(640, 480)
  tab.finger_down("Dive", 40.0, 40.0)
  wait(1s)
  tab.finger_move(css("canvas"), each(100.0, 400.0), 240.0)
  wait(3s)
  tab.finger_up()

  tab.finger_down(css("canvas"), 450.0, 240.0, finger: 2)
  tab.finger_move(css("canvas"), 490.0, 240.0, finger: 2)
  tab.finger_up(finger: 2)
  wait(1s)
  at_rest = stone_colors(tab)
  wait(1s)
  expect stone_colors(tab) == at_rest
}

// The colored sheets under the top one stick out by this much.
const paper_edge = 12.0

test "on a phone that's held sideways, the sheet leaves room for the whole stone" with test_tabs {
  tab = open_game()
  tab.resize(667, 375)
  (center, radius) = camera.whole_stone_on(vec2(667.0, 375.0))
  sheet = tab.bounding_box(css(".sheet"))
  expect sheet.x + sheet.width + paper_edge < center.x - radius
}

// There's a box for each spot of the stone, and one for each flag.
fn boxes_on_workbench(show: Show, screen: Point) -> List<BoundingBox> {
  (pebble, lens) = (show.race.stone, show.camera.lens(screen))
  spots = List.filled_by(pebble.heights.size, spot => {
    at = lens.project(pebble.point(spot))?.at else panic("the whole stone is in front")
    BoundingBox { x: at.x, y: at.y, width: 1.0, height: 1.0 }
  })

  flags = marks.marks_of(show, Hints(), screen, Raster(), []).flags.map(flag => BoundingBox {
    x: flag.top.x + min(flag.side, 0.0) * marks.longest_flag,
    y: flag.top.y - marks.flag_height,
    width: marks.longest_flag,
    height: marks.flag_height,
  })

  spots + flags
}

// The welcome's sheet stands in for that of the results, which has the same limits.
test "on any screen, the pebble and its flags stay in view as it's turned" with test_tabs {
  set_time_limit(3m)
  var show = Show(race.with_eyes_claimed(Race(7, 3), 9))
  show.start()
  show.advance(Input {}, 20.0, vec2(640.0, 480.0))
  tab = open_game()
  cut_off = screens_that_fail(tab, screen => {
    (size, sheet) = (vec2(screen.width, screen.height), tab.bounding_box(css(".sheet")))
    with_edges = BoundingBox { ..sheet, width: sheet.width + paper_edge }
    for turn in 0..30 {
      show.advance(Input { drag: vec2(90.0, 10.0 * F64(turn)) }, 0.01, size)
      boxes = boxes_on_workbench(show, size)
      if not (are_inside(boxes, screen) and are_clear_of(boxes, [with_edges])) { return false }
    }

    true
  })

  expect cut_off == []
}

test "Next eye captions all nine eyes, and steering that's held from the race doesn't stop it"
    with test_tabs {
  set_time_limit(5m)
  tab = race_to_last_second()
  tab.key_down("left")
  tab.finger_down(css("canvas"), 250.0, 160.0)
  tab.finger_move(css("canvas"), 290.0, 160.0)
  wait(3s)
  tab.key_repeat("left")
  tab.resize(640, 480)
  wait(1s)

  var captions = List<Text>()
  for _ in 0..10 {
    captions.push(caption_shown(tab))
    tab.click("Next eye")
    wait(250ms)
  }

  times = captions[..8].filter_map(words => words.cut_text(" found this one at ").1)
  expect times.size == 8 and times == times.sorted().reversed()
  expect captions[8] == "Nobody found this one" and captions[9] == captions[0]

  tab.key_down("right")
  wait(250ms)
  expect caption_shown(tab) == ""
}

// The eye that's being shown is in the middle of the pebble, and nearer than the rest of it.
fn box_around_eye(screen: Point) -> BoundingBox {
  (center, radius) = camera.whole_stone_on(screen)
  reach = 1.4 * bands.eye_radius * radius
  BoundingBox { x: center.x - reach, y: center.y - reach, width: 2.0 * reach, height: 2.0 * reach }
}

test "on any screen, all five of the workbench's buttons are in view and clear of the eye"
    with test_tabs {
  set_time_limit(5m)
  tab = open_game(address: "/?stone=33", has_touch: true)
  fill_shelf(tab, favorites: 12)
  tab.tap("Start the tumbler")
  fly_to_end(tab)
  crowded = screens_that_fail(tab, screen => {
    (sheet, buttons) = (tab.bounding_box(css(".sheet")), tab.bounding_boxes(css(".sheet button")))
    parts = tab.bounding_boxes(css(".words, .fate p, .sheet button, .eye-caption span"))
    expect parts.size == 8 and not tab.overflows_horizontally(css(".sheet, .sheet button"))
    expect are_inside(buttons, sheet) and buttons.all(button => button.height >= 32.0)
    are_in_view_and_apart(parts, screen)
      and are_clear_of(parts, [box_around_eye(vec2(screen.width, screen.height))])
  })

  expect crowded == []
}
