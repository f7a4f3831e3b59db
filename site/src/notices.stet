// The short notices that come and go over the picture.
import widgets/toasts
import ./rules/racer { Racer }
import ./shelf/fate { Obstacle }
import ./show/hints { Answer }
import ./stone_numbers { StoneNumber }

const notice_time = 3s

pub fn announce_claim(finder: Racer) {
  kind: toasts.Kind = if finder == :you { :success } else { :info }
  toasts.show("{finder.label} claimed an eye.", kind: kind, duration: notice_time)
}

pub fn announce_lost_pebble(stone: StoneNumber, obstacle: Obstacle) {
  toasts.show(fate.words_for_lost(stone, obstacle), kind: :warning)
}

var says_no_gold = false

// The notice that no gold shows goes as soon as a hint is given.
pub fn answer_hint_press(answer: Answer) {
  if answer != :ignored { @says_no_gold = answer == :no_gold_showing }
}

task announce_no_gold {
  run while @says_no_gold

  await show_until_stopped("No unclaimed eye shows any gold yet. You keep your hint.")
  @says_no_gold = false
}

// Shows a notice that goes early if the caller is stopped. Stet only takes back a toast that has a
// button, so this gives it an "OK" that does nothing. style.css hides that button, and the F8
// that's shown beside it, in every toast.
fn show_until_stopped(words: Str) {
  _ = await toasts.show_with_button(words, "OK", duration: notice_time)
}
