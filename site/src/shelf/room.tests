fn pebble(serial: Int, is_favorite: Bool = false) -> Place {
  raced_at = Moment.checked_from_ms(0) else panic("that's a time")
  :labeled(Label { race_id: "{serial}", stone: 1, raced_at, serial, is_favorite })
}

test "a gap is filled before any pebble goes" {
  expect place_for_new([pebble(1), pebble(2), :empty, :empty]) == 2
  expect place_for_new(List.filled(place_count, Place.empty)) == 0
}

test "the oldest that isn't a favorite goes, wherever it lies" {
  expect place_for_new([pebble(7), pebble(1, is_favorite: true), pebble(3), pebble(5)]) == 2
}

test "favorites never go, and nor does a pebble that might be one" {
  expect place_for_new([pebble(1, is_favorite: true), :unlabeled]) is none
  expect place_for_new([:unlabeled, pebble(4)]) == 1
}

type Step = finish | mark(u8) | unmark(u8) | remove(u8)

// The model has each pebble's name and mark, oldest first.
test "the twelve places agree with a plain list" (steps: List<Step>) {
  var places = List.filled(place_count, Place.empty), model = List<(Text, Bool)>()
  for count, step in List.filled(11, Step.finish) + steps {
    match step {
      :finish => {
        if place_for_new(places) is some(at) and pebble(next_serial(places)) is :labeled(made) {
          places[at] = :labeled(Label { ..made, race_id: "race {count}" })
        }

        if model.size == 12 and model.find_where(one => not one.1) is some(at) { model.remove(at) }
        if model.size < 12 { model.push(("race {count}", false)) }
      }
      :mark(pick) | :unmark(pick) | :remove(pick) => if not model.is_empty() {
        chosen = Int(pick) % model.size
        at = place_of(model[chosen].0, places) else panic("it's on the shelf")
        model[chosen].1 = step is :mark(_)
        if edit places[at] is :labeled(label) { label.is_favorite = step is :mark(_) }
        if step is :remove(_) {
          model.remove(chosen)
          places[at] = :empty
        }
      }
    }

    labels = places.filter_map(place => place.label()).sorted_by(label => label.serial)
    expect labels.map(label => (label.race_id, label.is_favorite)) == model
  }
}
