// The player's own windows, and the work on each.
import json { Json }
import ./own { OwnWindow, Refusal }
import ./records { Record }
import ./table { Table }

pub type Collection {
  // The records are kept by their windows' names, oldest first, so no window can be here twice.
  records: Map<Text, Record> = Map(),
  // The ids, by name. A window that isn't listed has its name for an id.
  ids: Map<Text, Text> = Map(),
  renames: Int = 0,
}

pub Collection is Json

// A tab knows its window by the id, since another tab may change the name at any time.
pub data Kept { key id: Text, window: OwnWindow }

pub fn Collection.new() -> Collection { Collection {} }

fn Collection.id_of(self, name: Str) -> Text { @ids.get(name) else name }

// Newest first.
pub fn Collection.windows(self) -> List<Kept> {
  @records.keys()
    .reversed()
    .filter_map(name => { Kept { id: @id_of(name), window: try OwnWindow.named(name) } })
}

// The window under its present title. This is none if it's been removed.
pub fn Collection.find(self, id: Str) -> OwnWindow? {
  OwnWindow.named(try @records.keys().first_where(name => @id_of(name) == id))
}

// This is none if the window isn't kept.
pub fn Collection.record_of(self, window: OwnWindow) -> Record? { try @records.get(window.name()) }

spec fn is_same(a: OwnWindow, b: OwnWindow) -> Bool { a.title == b.title and a.rows == b.rows }

spec fn differ_only_in(window: OwnWindow, before: Collection, after: Collection) -> Bool {
  every other: OwnWindow {
    is_same(other, window) or after.record_of(other) == before.record_of(other)
  }
}

// A new window has a bare table, and one that's already kept is left as it is.
pub fn Collection.keep(edit self, window: OwnWindow) -> Kept {
  claim @record_of(window) == (old @record_of(window) else Record {})
  claim differ_only_in(window, old self, self)

  name = window.name()
  if not @records.has(name) {
    @records[name] = Record {}

    // A window that was renamed may have had this name, and tabs may still know it by that.
    if @renames > 0 { @ids[name] = "{@renames} {name}" }
  }

  Kept { id: @id_of(name), window }
}

pub fn Collection.remove(edit self, id: Str) {
  claim match old @find(id) {
    some(window) => @record_of(window) is none and differ_only_in(window, old self, self)
    none => identical(self, old self)
  }

  removed = (@find(id) else return).name()
  @records.retain((name, _) => name != removed)
  @ids.swap_remove(removed)
}

// Work that's saved late doesn't bring back a window that another tab has removed.
pub fn Collection.update(edit self, id: Str, table: Table, hints: u32) {
  claim match old @find(id) {
    some(window) => @record_of(window) is not none and differ_only_in(window, old self, self)
    none => identical(self, old self)
  }

  window = @find(id) else return
  @records[window.name()].update(window.puzzle, table, hints)
}

pub fn Collection.rename(edit self, id: Str, typed_title: Str) fails Refusal {
  window = @find(id) else return
  (old_name, new_name) = (window.name(), window.retitled(typed_title).name())
  if new_name == old_name { return }
  if @records.has(new_name) { fail Refusal.already_kept }

  @records = Map.of(
    @records.keys(),
    name => (if name == old_name { new_name } else { name }, @records[name]),
  )
  @ids.swap_remove(old_name)
  @ids[new_name] = id
  @renames += 1
}
