// The record of finished races. It's kept apart from the shelf, so a race outlasts its pebble.
import storage
import ./outcomes { Outcome }

live races = storage.records<Outcome>("races", shows_notice: false)
pub live totals = outcomes.totals(@races.all.values())

var latest: (Text, Outcome)? = none

// A race is saved under its id, so saving it again doesn't count it again.
pub fn count(race_id: Str, outcome: Outcome) {
  @latest = (race_id, outcome)
  save_again()
}

// Any save also takes along the earlier ones that the browser refused.
pub fn save_again() {
  if @latest is some((race_id, outcome)) { @races.set(race_id, outcome) }
}

// A save that's only slow is left to finish, since each new try would keep the race unsaved.
task retry_refused_saves {
  run while @races.has_failed and not @races.is_saved

  loop {
    await sleep(2s)
    save_again()
  }
}
