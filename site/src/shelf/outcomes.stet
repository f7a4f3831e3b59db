// How the player's races went. Each is saved by itself, so two tabs never write the same record.
import json { Json }
import ../rules/agate { eye_count }
import ../rules/racer { Racer }
import ../rules/standings

type EyeCount = Int where 0 <= it <= eye_count

pub data Outcome { has_won: Bool, eyes: EyeCount }
Outcome is Json

pub data Totals { races: Int, wins: Int, eyes: Int }

pub fn outcome_of(finders: [Racer?]) -> Outcome {
  spec mine = finders.count(finder => finder == some(Racer.you))
  claim result.eyes == mine

  // A shared win is a win.
  claim result.has_won
    == (mine > 0 and every other: Racer { finders.count(finder => finder == some(other)) <= mine })

  Outcome { has_won: standings.is_winner(:you, finders), eyes: standings.eyes_of(:you, finders) }
}

pub fn totals(races: [Outcome]) -> Totals {
  Totals {
    races: races.size,
    wins: races.count(race => race.has_won),
    eyes: races.sum(race => Int(race.eyes)),
  }
}

test "races of 4 to 2, 2 and 1, of 3 to 3, 2 and 1, and of 0 to 5, 3 and 0 are two wins" {
  races = [[4, 2, 2, 1], [3, 3, 2, 1], [0, 5, 3, 0]].map(scores => {
    outcome_of(Racer.all.flat_map(racer => List.filled(scores[Int(racer)], some(racer))))
  })

  expect totals(races) == Totals { races: 3, wins: 2, eyes: 7 }
}

expect outcome_of([none, none]) == Outcome { has_won: false, eyes: 0 }
