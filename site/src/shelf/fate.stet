// Where a race's pebble stands on its way to the shelf, and the words for that.
import ../stone_numbers { StoneNumber }

pub type Obstacle = full | refused

// The browser is still saving a pebble that's `awaited` or `overdue`, and the verdict only waits
// for the first. `went` is the stone that left the shelf to make room.
pub type Fate = awaited | overdue | kept(went: StoneNumber?) | not_kept(Obstacle)

// This is what the workbench says.
pub fn Fate.words(self) -> Text {
  match self {
    :awaited | :overdue => "This pebble isn't kept yet. The browser is still saving it."
    :kept(none) => "Kept on your shelf."
    :kept(some(went)) => "Kept on your shelf. Stone no. {went} went to make room."
    :not_kept(:full) => "The shelf is full. Remove or unmark a pebble first."
    :not_kept(:refused) => "This pebble wasn't kept. The browser wouldn't save it."
  }
}

// This is what a notice says, if the pebble has already left the workbench.
pub fn words_for_lost(stone: StoneNumber, obstacle: Obstacle) -> Text {
  match obstacle {
    :full => "Stone no. {stone} wasn't kept. The shelf is full."
    :refused => "Stone no. {stone} wasn't kept. The browser wouldn't save it."
  }
}
