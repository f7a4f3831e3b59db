// Each agate has a number, which is all that's needed to make it again.
const stone_count = 99_999

pub type StoneNumber = Int where 1 <= it <= stone_count

pub fn draw() -> StoneNumber { 1 + Random.below(stone_count) }

pub fn draw_other_than(showing: StoneNumber) -> StoneNumber {
  claim result != showing

  number = 1 + Random.below(stone_count - 1)
  if number < showing { number } else { number + 1 }
}

test "the other stones are drawn from the whole range" {
  showing = each(1, 50_000, 99_999)
  drawn = List.filled_by(1000, _ => draw_other_than(showing))
  expect not drawn.has(showing) and Set.of(drawn).size > 950
  expect 400 < drawn.count(number => number < 50_000) < 600
}
