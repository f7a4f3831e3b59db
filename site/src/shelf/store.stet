// The shelf as the browser keeps it, with one file for each of its twelve places. A new pebble is
// written over the one that it replaces, so the older goes only if the newer has really been kept.
import browser
import ./fate { Fate }
import ./label { Label }
import ./pebble_file { Contents }
import ./room { Place, place_count }

pub const folder = "shelf/"

// The browser wouldn't read or write the shelf, which is as it was.
pub data Refused {}

// A pebble as the page lists it. `at` is its place, and whichever of its parts is damaged is none.
pub data Shelved { at: Int, label: Label?, contents: Contents? }

// Tabs take turns, so that none acts on a shelf that another has changed since it looked. Call the
// rest of this module from inside `work`. If the browser refuses either the lock or the work, this
// calls `if_refused`.
pub fn with_lock(work: fn() fails Refused, if_refused: fn()) {
  // A page that isn't served securely has no locks.
  if not navigator.supports("locks") { return await attempt(work, if_refused) }
  _ = await navigator.locks.request(folder, _ => await attempt(work, if_refused)) catch _ {
    if_refused()
  }
}

// Only the browser's own errors can pass out through its lock, so ours are caught inside it.
fn attempt(work: fn() fails Refused, if_refused: fn()) {
  await work() catch _ { if_refused() }
}

// Unlabeled pebbles come last.
pub fn newest_first() -> List<Shelved> {
  var pebbles = List<Shelved>()
  for at, file in await read_all() {
    saved = file else continue
    label = pebble_file.label_in(saved)
    contents = if label is none { none } else { pebble_file.contents_in(saved) }
    pebbles.push(Shelved { at, label, contents })
  }

  pebbles.sort_by(one => -(one.label?.serial else 0))
  pebbles
}

pub fn keep(label: Label, contents: Contents) -> Fate {
  // Its one write goes to a gap, or else over the oldest of twelve that isn't a favorite.
  claim put.calls.size <= 1
  claim before put(at, _) {
    last read_all returned files
      and room.may_be_replaced(place_with(files[at]), files.map(place_with))
  }

  claim before pebble_file.write(_, written) { identical(written, contents) }
  claim before put(_, saved) { last pebble_file.write returned file and saved == file }
  claim never uses Storage.set_file except [put]

  places = (await read_all()).map(place_with)
  if room.place_of(label.race_id, places) is not none { return :kept(none) }
  at = room.place_for_new(places) else return :not_kept(:full)
  await put(at, pebble_file.write(Label { ..label, serial: room.next_serial(places) }, contents))
  :kept(places[at].label()?.stone)
}

// These two do nothing if another tab has taken the pebble out of that place.
pub fn mark(at: Int, race_id: Str, is_favorite: Bool) {
  saved = await read_one(at) else return
  if pebble_file.label_in(saved)?.race_id != race_id { return }
  await put(at, pebble_file.with_mark(saved, is_favorite) else panic("it has a label"))
}

// An unlabeled pebble has no id.
pub fn remove(at: Int, race_id: Text?) {
  if place_with(await read_one(at)).label()?.race_id != race_id { return }
  if not await Storage.set_file(key_of(at), none) { fail Refused {} }
}

fn key_of(at: Int) -> Text { "{folder}{at}" }

// A place is read as its file's bytes, or none if it's empty. This says what those hold.
fn place_with(file: List<u8>?) -> Place {
  saved = file else return :empty
  pebble_file.label_in(saved).map(label => Place.labeled(label)) else :unlabeled
}

// Each wait can take a whole frame, and a tab's calls to its storage take turns. So this makes one
// call, and reads the files side by side.
fn read_all() -> List<List<u8>?> {
  stored = await Storage.files(folder) else fail Refused {}
  files = List.filled_by(place_count, at => stored.first_where(((key, _)) => key == key_of(at)))
  await all_of(files, file => await bytes_of(file.map(((_, it)) => it)))
}

fn read_one(at: Int) -> List<u8>? {
  match await Storage.get_file(key_of(at)) {
    :found(file) => await bytes_of(file)
    :missing => none
    :failed(_) => fail Refused {}
  }
}

// A file that can't be read still takes up its place, as a pebble that has lost all of its bytes.
fn bytes_of(file: File?) -> List<u8>? { some(await Files.read_bytes(try file) else []) }

fn put(at: Int, saved: [u8]) {
  file = Files.from_bytes("pebble", "application/octet-stream", saved)
  if not await Storage.set_file(key_of(at), file) { fail Refused {} }
}
