// The player's own windows, and the work on each.
import json { Json }
import ./own { OwnWindow }
import ./records { Record }
import ./table { Table }

// The records are kept by their windows' names, oldest first, so no window can be here twice.
pub type Collection { records: Map<Text, Record> = Map() }
pub Collection is Json

pub fn Collection.new() -> Collection { Collection {} }

// Newest first.
pub fn Collection.windows(self) -> List<OwnWindow> {
  @records.keys().reversed().filter_map(name => OwnWindow.named(name))
}

// This is none if the window isn't kept.
pub fn Collection.record_of(self, window: OwnWindow) -> Record? { try @records.get(window.name()) }

spec fn differ_only_in(window: OwnWindow, before: Collection, after: Collection) -> Bool {
  every other: OwnWindow {
    (other.title == window.title and other.rows == window.rows)
      or after.record_of(other) == before.record_of(other)
  }
}

// A new window has a bare table, and one that's already kept is left as it is.
pub fn Collection.keep(edit self, window: OwnWindow) {
  claim @record_of(window) == (old @record_of(window) else Record {})
  claim differ_only_in(window, old self, self)

  if not @records.has(window.name()) { @records[window.name()] = Record {} }
}

pub fn Collection.remove(edit self, window: OwnWindow) {
  claim @record_of(window) is none
  claim differ_only_in(window, old self, self)

  removed = window.name()
  @records.retain((name, _) => name != removed)
}

// Work that's saved late doesn't bring back a window that another tab has removed.
pub fn Collection.update(edit self, window: OwnWindow, table: Table, hints: u32) {
  claim (@record_of(window) is none) == (old @record_of(window) is none)
  claim differ_only_in(window, old self, self)

  if edit @records.get(window.name()) is some(record) { record.update(window.puzzle, table, hints) }
}
