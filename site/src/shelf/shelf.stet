// What the page knows about the shelf. It's only read while it's open, so it never slows a race.
import widgets/dialog
import ../input/input
import ./changes
import ./keeping
import ./store { Shelved }

pub type Listing = loading | unavailable | found(List<Shelved>)

pub var is_open = false
pub var listing = Listing.loading

// Whether the browser refused the latest mark or removal.
pub var was_refused = false

// The page doesn't hear of a key that's let go while the shelf is open.
pub fn open() {
  input.release_all()
  @is_open = true
  @was_refused = false
}

pub fn close() {
  @is_open = false
  @listing = :loading
}

pub action mark(at: Int, race_id: Text, is_favorite: Bool) {
  queue if running

  await change(() => await store.mark(at, race_id, is_favorite))
}

pub action ask_to_remove(one: Shelved) {
  queue if running

  name = one.label.map(label => "this pebble of stone no. {label.stone}") else "this damaged pebble"
  is_sure = await dialog.confirm(
    "Remove {name}?",
    detail: "It will be gone for good. Its race stays in your record.",
    accept: "Remove it",
    decline: "Leave it",
    is_destructive: true,
  )

  if not is_sure { return }
  await change(() => await store.remove(one.at, one.label?.race_id))
  if not @was_refused { keeping.note_removal(one.label?.race_id) }
}

fn change(work: fn() fails store.Refused) {
  @was_refused = false
  await store.with_lock(work, () => @was_refused = true)
  changes.note()
}

task read_shelf {
  run while @is_open
  restart on changes.count

  await store.with_lock(
    () => @listing = :found(await store.newest_first()),
    () => @listing = :unavailable,
  )
}
