// What the page knows about the game. The race itself lives in the Tumbler, which reports here.
import router
import ./input/input
import ./notices
import ./rules/pebble { Pebble }
import ./rules/race { Event }
import ./rules/sphere
import ./shelf/keeping
import ./shelf/shelf
import ./show/status { Status }
import ./sounds
import ./stone_numbers { StoneNumber }

pub var stone_number: StoneNumber = requested_stone() else stone_numbers.draw()

// A link that's copied at any moment opens the stone that was on the screen.
tested claim requested_stone() == @stone_number

// A scene is one race, from its welcome to its workbench, or one look at a pebble from the shelf.
// Each gets a new canvas and a new Tumbler.
pub var scene_number = 0

// This is the scene's pebble, if it's from the shelf.
pub var taken_down: Pebble? = none
pub var has_started = false
pub var is_paused = false
pub var latest = Status {}

// An address such as /?stone=42 always gives the same agate.
fn requested_stone() -> StoneNumber? { StoneNumber.of(try router.query("stone")?.to_int()) }

// Back can change the address without loading the page, so this follows that too.
task name_stone_in_address {
  restart on @stone_number, router.query("stone")

  if router.query("stone") != "{@stone_number}" {
    router.replace(router.with_current_query("/?stone={@stone_number}"))
  }
}

pub fn start() {
  sounds.wake()
  @has_started = true
}

// The new stone only waits to be started if the welcome is still showing.
pub fn tumble_another() {
  claim @stone_number != old @stone_number

  @stone_number = stone_numbers.draw_other_than(@stone_number)
  tumble_again()
}

pub fn tumble_again() { begin_scene(none) }

// As on any workbench, the buttons then start a race without going back to the welcome.
pub fn take_down(number: StoneNumber, take kept: Pebble) {
  @stone_number = number
  start()
  begin_scene(kept)
}

fn begin_scene(take kept: Pebble?) {
  @taken_down = kept
  input.begin_scene()
  keeping.leave_workbench()
  @latest = Status {}
  @is_lid_fully_open = false
  @scene_number += 1
}

// The page doesn't hear of a key that's let go during a pause, so a pause lets go of them all.
pub fn pause() {
  input.release_all()
  @is_paused = @latest.phase == :racing
}

pub fn resume() { @is_paused = false }

task pause_when_away {
  loop {
    await Window.wait_for(["blur", "visibilitychange"])
    pause()
  }
}

// Whether the Tumbler has reached the workbench. `latest` may not say so yet.
var is_lid_fully_open = false

// The verdict only shows once the workbench can say where its pebble stands.
live is_verdict_held_back = @is_lid_fully_open and keeping.is_awaited

// Painting holds up a save, so the picture also stands still while the verdict waits for one.
pub live is_still = @is_paused or shelf.is_open or @is_verdict_held_back

pub fn report(news: Status, events: [Event]) {
  @is_lid_fully_open = news.phase == :finished
  if @is_verdict_held_back { return }

  // Steering that's left over from the race would turn the pebble away from its first eye.
  if news.phase == :finished and @latest.phase != :finished { input.release_all() }
  @latest = news
  for event in events {
    match event {
      :claimed(_, finder) => {
        notices.announce_claim(finder)
        sounds.chime(finder == :you)
      }
      :knocked(place) =>
        sounds.knock(sphere.ease(1.2, 0.2, sphere.distance(place, news.player_place)))
      :flung(_) => {}
    }
  }
}

pub live is_tumbling = @latest.phase == :racing and not @is_paused

task play_background {
  restart on @is_tumbling, @latest.is_diving, sounds.is_on

  sounds.set_background(@is_tumbling, @latest.is_diving)
}
