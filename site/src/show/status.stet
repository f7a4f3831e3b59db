// What the page says about the race in words and numbers.
import ./show { Phase, Show }

pub data Status { phase: Phase = :waiting, is_diving: Bool = false }

pub fn status_of(show: Show) -> Status {
  Status { phase: show.phase(), is_diving: show.race.grain(:you).is_diving() }
}
