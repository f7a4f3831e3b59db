// The shelf has twelve places. This decides which one a new pebble gets, and so which pebble goes.
import ./label { Label }

pub const place_count = 12

// A pebble is unlabeled if it's so damaged that nothing is known about it.
pub type Place = empty | labeled(Label) | unlabeled

pub fn Place.label(self) -> Label? {
  if self is :labeled(label) { label } else { none }
}

spec fn can_take_new(place: Place) -> Bool {
  place is :empty or (place is :labeled(label) and not label.is_favorite)
}

// Either nothing is lost, or every place is taken and this is the oldest that isn't a favorite.
pub spec fn may_be_replaced(place: Place, places: [Place]) -> Bool {
  place is :empty
    or (place is :labeled(going) and not going.is_favorite and every other in places {
      other is not :empty
        and (if other is :labeled(staying) {
          staying.is_favorite or staying.serial >= going.serial
        })
    })
}

// Returns none if the shelf is full. An unlabeled pebble might be a favorite, so it never goes.
pub fn place_for_new(places: [Place]) -> Int? {
  claim (result is none) == every place in places { not can_take_new(place) }
  claim if result is some(at) {
    0 <= at < places.size and may_be_replaced(places[at], places)
  }

  if places.find(:empty) is some(free) { return free }

  ordinary = places.filter_map(place => place.label()).filter(label => not label.is_favorite)
  places.find(:labeled(try ordinary.min_by(label => label.serial)))
}

pub fn next_serial(places: [Place]) -> Int {
  claim every place in places {
    if place is :labeled(label) { label.serial < result }
  }

  var next = 1
  for place in places {
    if place is :labeled(label) { next = max(next, label.serial + 1) }
  }

  next
}

pub fn place_of(race_id: Str, places: [Place]) -> Int? {
  places.find_where(place => place is :labeled(label) and label.race_id == race_id)
}
