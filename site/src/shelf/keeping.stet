// What becomes of the pebble that a race has just left on the workbench.
import page
import router
import widgets/toasts
import ../rules/claims
import ../stone_numbers { StoneNumber }
import ./label { Label }
import ./outcomes
import ./pebble_file { Contents }
import ./record
import ./shelf
import ./store

// The verdict waits this long for the browser's answer.
const patience = 10s

pub type Fate = kept(went: StoneNumber?) | full | refused | unanswered

type Fresh { label: Label, contents: Contents }

// This is none once another pebble has taken the workbench, or a race has started.
var fresh: Fresh? = none

// This is none until the first try to keep it is over, or has taken too long.
pub var fate: Fate? = none
pub live is_awaited = @fresh is not none and @fate is none

// The races whose pebbles the browser hasn't answered for, on the workbench or not.
var being_saved = Set<Text>()

task stop_waiting {
  run while @is_awaited

  await sleep(patience)
  @fate = :unanswered
}

task ask_before_leaving {
  run while @being_saved.size > 0 or @fate is some(:full | :refused)

  await router.ask_before_leaving("Your pebble isn't kept yet. Leave anyway?")
}

pub fn finish_race(stone: StoneNumber, take contents: Contents) {
  race_id = page.uuid()
  record.count(race_id, outcomes.outcome_of(claims.finders_in(contents.pebble.claims)))
  @fresh = Fresh { label: Label { race_id, stone, raced_at: Clock.now() }, contents }
  start_keeping()
}

pub fn keep_this_one() {
  record.save_again()
  start_keeping()
}

// The workbench stops saying that its pebble is on the shelf, once it isn't.
pub fn note_removal(race_id: Text?) {
  if @fate is some(:kept(_)) and @fresh?.label.race_id == race_id { leave_workbench() }
}

pub fn leave_workbench() {
  @fresh = none
  @fate = none
}

fn start_keeping() {
  pebble = @fresh else return
  if @being_saved.has(pebble.label.race_id) { return }
  @being_saved.add(pebble.label.race_id)
  keep(pebble)
}

action keep(pebble: Fresh) {
  queue if running

  await store.with_lock(() => settle(pebble, await fate_of(pebble)), () => settle(pebble, :refused))
}

// The workbench may have moved on while the pebble was being saved.
fn settle(pebble: Fresh, outcome: Fate) {
  @being_saved.swap_remove(pebble.label.race_id)
  if @fresh?.label.race_id == pebble.label.race_id {
    @fate = outcome
  } else if outcome is :full | :refused {
    why = if outcome == :full { "The shelf is full." } else { "The browser wouldn't save it." }
    toasts.show("Stone no. {pebble.label.stone} wasn't kept. {why}", kind: :warning)
  }

  shelf.note_change()
}

fn fate_of(pebble: Fresh) -> Fate {
  match (await store.keep(pebble.label, pebble.contents)) {
    :kept(went) => :kept(went?.stone)
    :full => :full
  }
}
