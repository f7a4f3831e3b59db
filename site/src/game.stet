// What the page knows about the game. The race itself lives in the Tumbler, which reports here.
import router
import ./show/status { Status }

const stone_count = 99_999

pub var stone_number = requested_stone() else random_stone()
pub var has_started = false
pub var latest = Status {}

fn random_stone() -> Int { 1 + Random.below(stone_count) }

// An address such as /?stone=42 always gives the same agate.
fn requested_stone() -> Int? {
  number = try (try router.query("stone")).to_int()
  if 1 <= number <= stone_count { number } else { none }
}

pub fn start() { @has_started = true }

pub fn report(news: Status) { @latest = news }
