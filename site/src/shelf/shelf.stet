// What the page knows about the shelf. It's only read while it's open, so it never slows a race.
import storage
import ../input
import ./store { Shelved }

pub type Listing = loading | unavailable | found(List<Shelved>)

pub var is_open = false
pub var listing = Listing.loading

// This counts the changes that have been made to the shelf, by this tab or another.
var changes = 0
live other_tabs = storage.watch(store.folder, on.outside_change: note_change())

pub fn note_change() { @changes += 1 }

// The page doesn't hear of a key that's let go while the shelf is open.
pub fn open() {
  input.release_all()
  @is_open = true
}

pub fn close() {
  @is_open = false
  @listing = :loading
}

task read_shelf {
  run while @is_open
  restart on @changes

  await store.with_lock(() => @listing = await read_listing()) catch _ { @listing = :unavailable }
}

fn read_listing() -> Listing {
  :found(await store.newest_first() catch _ { return :unavailable })
}
