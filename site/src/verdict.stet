// The words that say who won, on the workbench and on a shelved pebble's tag.
import ./rules/racer { Racer }
import ./rules/standings

pub fn verdict(finders: [Racer?]) -> Text {
  match Racer.all.filter(racer => standings.is_winner(racer, finders)) {
    [] => "The agate keeps its eyes"
    [:you] => "You win!"
    [winner] => "{winner.label} wins"
    winners => {
      names = winners.map(racer => racer.label)
      "{names[..names.size - 1].join(", ")} and {names[names.size - 1]} tie"
    }
  }
}

expect verdict([none, none]) == "The agate keeps its eyes"
expect verdict([:you, :flint, :you]) == "You win!"
expect verdict([:flint, none, none]) == "Flint wins"
expect verdict([:garnet, :you]) == "You and Garnet tie"
expect verdict([:garnet, :flint, :emery]) == "Emery, Garnet and Flint tie"
