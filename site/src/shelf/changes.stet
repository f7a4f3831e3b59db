// Counts the changes that have been made to the shelf, by this tab or another, so that an open
// shelf can be read again after each.
import storage
import ./store

pub var count = 0
live other_tabs = storage.watch(store.folder, on.outside_change: note())

pub fn note() { @count += 1 }
