// What becomes of the pebble that a race has just left on the workbench.
import page
import router
import ../notices
import ../rules/claims
import ../stone_numbers { StoneNumber }
import ./changes
import ./fate { Fate }
import ./label { Label }
import ./outcomes
import ./pebble_file { Contents }
import ./record
import ./store

// The verdict waits this long for the browser's answer.
const patience = 10s

// A pebble that's fresh from its race, and not one that was taken down from the shelf.
type Fresh { label: Label, contents: Contents, fate: Fate }

var on_workbench: Fresh? = none

// This is none if there's no fresh pebble on the workbench.
pub live workbench_fate = @on_workbench?.fate
pub live is_awaited = @workbench_fate is some(:awaited)
pub live can_try_again = @workbench_fate is some(:not_kept(_))

task stop_waiting {
  run while @is_awaited

  await sleep(patience)
  if edit @on_workbench is some(fresh) { fresh.fate = :overdue }
}

// A save goes on after its pebble has left the workbench.
task ask_before_leaving {
  run while keep.running or @can_try_again

  await router.ask_before_leaving("Your pebble isn't kept yet. Leave anyway?")
}

pub fn finish_race(stone: StoneNumber, take contents: Contents) {
  label = Label { race_id: page.uuid(), stone, raced_at: Clock.now() }
  record.count(label.race_id, outcomes.outcome_of(claims.finders_in(contents.pebble.claims)))
  @on_workbench = Fresh { label, contents, fate: :awaited }
  keep(label, contents)
}

pub fn keep_this_one() {
  record.save_again()

  // Saves take turns and this pebble's first is over, so one that's running is an earlier press's.
  if @on_workbench is some(fresh) and not keep.running { keep(fresh.label, fresh.contents) }
}

// The workbench stops saying that its pebble is on the shelf, once it isn't.
pub fn note_removal(race_id: Text?) {
  if @workbench_fate is some(:kept(_)) and @on_workbench?.label.race_id == race_id {
    leave_workbench()
  }
}

pub fn leave_workbench() { @on_workbench = none }

action keep(label: Label, contents: Contents) {
  queue if running

  await store.with_lock(
    () => settle(label, await store.keep(label, contents)),
    () => settle(label, :not_kept(:refused)),
  )
}

// The workbench may have moved on while the pebble was being saved.
fn settle(label: Label, answer: Fate) {
  if edit @on_workbench is some(fresh) and fresh.label.race_id == label.race_id {
    fresh.fate = answer
  } else if answer is :not_kept(obstacle) {
    notices.announce_lost_pebble(label.stone, obstacle)
  }

  changes.note()
}
