// The shelf as the browser keeps it, with one file for each of its twelve places. A new pebble is
// written over the one that it replaces, so the older goes only if the newer has really been kept.
import browser
import ./label { Label }
import ./pebble_file { Contents }
import ./room { Place, place_count }

pub const folder = "shelf/"

// The browser wouldn't read or write the shelf, which is as it was.
pub data Refused {}

pub type Keeping = kept(went: Label?) | full

// `at` is its place. Whichever of its two parts is damaged is none.
pub data Shelved { at: Int, label: Label?, contents: Contents? }

// `files` has the bytes that are in each place.
type Snapshot { places: List<Place>, files: List<List<u8>> }

// Tabs take turns, so that none acts on a shelf that another has changed since it looked. Call the
// rest of this module from inside `work`.
pub fn with_lock(work: fn()) {
  // A page that isn't served securely has no locks.
  if not navigator.supports("locks") { return await work() }
  _ = await navigator.locks.request(folder, _ => await work()) catch _ { fail Refused {} }
}

// Unlabeled pebbles come last.
pub fn newest_first() -> List<Shelved> {
  found = await read_all()
  var pebbles = List<Shelved>()
  for at, place in found.places {
    if place is :empty { continue }
    contents = if place is :unlabeled { none } else { pebble_file.contents_in(found.files[at]) }
    pebbles.push(Shelved { at, label: place.label(), contents })
  }

  pebbles.sort_by(one => -(one.label?.serial else 0))
  pebbles
}

pub fn keep(label: Label, contents: Contents) -> Keeping {
  // Its one write goes to a gap, or else over the oldest of twelve that isn't a favorite.
  claim put.calls.size <= 1
  claim before put(at, _) {
    last read_all returned found and room.may_be_replaced(found.places[at], found.places)
  }

  claim before pebble_file.write(_, written) { identical(written, contents) }
  claim before put(_, saved) { last pebble_file.write returned file and saved == file }
  claim never uses Storage.set_file except [put]

  places = (await read_all()).places
  if room.place_of(label.race_id, places) is not none { return :kept(none) }
  at = room.place_for_new(places) else return :full
  await put(at, pebble_file.write(Label { ..label, serial: room.next_serial(places) }, contents))
  :kept(places[at].label())
}

// These two do nothing if another tab has taken the pebble out of that place.
pub fn mark(at: Int, race_id: Str, is_favorite: Bool) {
  (place, saved) = await read_place(at)
  if place.label()?.race_id != race_id { return }
  await put(at, pebble_file.with_mark(saved, is_favorite) else panic("it has a label"))
}

// An unlabeled pebble has no id.
pub fn remove(at: Int, race_id: Text?) {
  (place, _) = await read_place(at)
  if place.label()?.race_id != race_id { return }
  if not await Storage.set_file(key_of(at), none) { fail Refused {} }
}

fn key_of(at: Int) -> Text { "{folder}{at}" }

// Each wait can take a whole frame, and a tab's calls to its storage take turns. So this makes one
// call, and reads the files side by side.
fn read_all() -> Snapshot {
  stored = await Storage.files(folder) else fail Refused {}
  files = List.filled_by(place_count, at => stored.first_where(((key, _)) => key == key_of(at)))
  found = await all_of(files, file => await place_with(file.map(((_, it)) => it)))
  Snapshot { places: found.map(((place, _)) => place), files: found.map(((_, saved)) => saved) }
}

fn read_place(at: Int) -> (Place, List<u8>) {
  match await Storage.get_file(key_of(at)) {
    :found(file) => await place_with(file)
    :missing => (:empty, [])
    :failed(_) => fail Refused {}
  }
}

fn place_with(file: File?) -> (Place, List<u8>) {
  there = file else return (:empty, [])
  saved = await Files.read_bytes(there) else return (:unlabeled, [])
  (pebble_file.label_in(saved).map(label => Place.labeled(label)) else :unlabeled, saved)
}

fn put(at: Int, saved: [u8]) {
  file = Files.from_bytes("pebble", "application/octet-stream", saved)
  if not await Storage.set_file(key_of(at), file) { fail Refused {} }
}
