// What becomes of the pebble that a race has just left on the workbench.
import page
import ../rules/claims
import ../stone_numbers { StoneNumber }
import ./label { Label }
import ./outcomes
import ./pebble_file { Contents }
import ./record
import ./shelf
import ./store

pub type Fate = kept(went: StoneNumber?) | full | refused

type Fresh { named: Label, contents: Contents }

// This is none once another pebble has taken the workbench, or a race has started.
var fresh: Fresh? = none

// This is none until the first try to keep it is over.
pub var fate: Fate? = none

pub fn finish_race(stone: StoneNumber, take contents: Contents) {
  race_id = page.uuid()
  record.count(race_id, outcomes.outcome_of(claims.finders_in(contents.pebble.claims)))
  @fresh = Fresh { named: Label { race_id, stone, raced_at: Clock.now() }, contents }
  keep()
}

pub fn keep_this_one() {
  record.save_again()
  keep()
}

// The workbench stops saying that its pebble is on the shelf, once it isn't.
pub fn note_removal(race_id: Text?) {
  if @fate is some(:kept(_)) and @fresh?.named.race_id == race_id { leave_workbench() }
}

pub fn leave_workbench() {
  @fresh = none
  @fate = none
}

action keep() {
  queue if running

  if @fate is some(:kept(_)) { return }
  pebble = copy @fresh else return
  await store.with_lock(() => settle(pebble, await fate_of(pebble))) catch _ {
    settle(pebble, :refused)
  }
}

// The workbench may have moved on while the pebble was being saved.
fn settle(pebble: Fresh, outcome: Fate) {
  if @fresh?.named.race_id == pebble.named.race_id { @fate = outcome }
  shelf.note_change()
}

fn fate_of(pebble: Fresh) -> Fate {
  match (await store.keep(pebble.named, pebble.contents) catch _ { return :refused }) {
    :kept(went) => :kept(went?.stone)
    :full => :full
  }
}
