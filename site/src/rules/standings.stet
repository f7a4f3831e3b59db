// Who has how many eyes, and who's ahead.
import ./racer { Racer }

pub data Standing { key racer: Racer, eyes: Int }

// Racers who are level stay in their usual order.
pub fn standings(finders: [Racer?]) -> List<Standing> {
  claim result.size == Racer.all.size
  claim every racer: Racer {
    any row in result { row.racer == racer }
  }

  claim every row in result {
    row.eyes == finders.count(finder => finder == some(row.racer))
  }

  claim every i in 1..result.size { result[i - 1].eyes >= result[i].eyes }

  Racer.all
    .map(racer => Standing { racer, eyes: eyes_of(racer, finders) })
    .sorted_by(row => -row.eyes)
}

// Nobody wins without an eye, and several can share a win.
pub fn is_winner(racer: Racer, finders: [Racer?]) -> Bool {
  claim result
    == (finders.count(finder => finder == some(racer)) > 0 and every other: Racer {
      finders.count(finder => finder == some(other))
        <= finders.count(finder => finder == some(racer))
    })

  eyes = eyes_of(racer, finders)
  eyes > 0 and Racer.all.all(other => eyes_of(other, finders) <= eyes)
}

pub fn eyes_of(racer: Racer, finders: [Racer?]) -> Int {
  finders.count(finder => finder == some(racer))
}

test "the racer with the most eyes is listed first" {
  rows = standings([:flint, none, :garnet, :flint, :you])
  expect rows.map(row => "{row.racer.label} {row.eyes}")
    == ["Flint 2", "You 1", "Garnet 1", "Emery 0"]
}
