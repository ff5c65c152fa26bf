// The player's own windows, and the work on each.
import json { Json }
import unicode
import ./own { OwnWindow, WindowRefusal, name_of }
import ./records { Record }
import ./table { Table }

pub type Collection {
  // The records are kept by their windows' names, oldest first, so no window can be here twice.
  records: Map<Text, Record> = Map(),
  // The ids, by name. A window that isn't listed has its name for an id.
  ids: Map<Text, Text> = Map(),
  // How many renames there have ever been, which `keep` uses to make new ids.
  renames: Int = 0,
}

pub Collection is Json

// A tab knows its window by the id, since another tab may change the name at any time.
pub data Kept { key id: Text, window: OwnWindow }

pub fn Collection.new() -> Collection { Collection {} }

fn Collection.id_of(self, name: Str) -> Text { @ids.get(name) else name }

// Newest first.
pub fn Collection.windows(self) -> List<Kept> {
  @records.keys()
    .reversed()
    .filter_map(name => Kept { id: @id_of(name), window: try OwnWindow.named(name) })
}

fn Collection.name_with(self, id: Str) -> Text? {
  @records.keys().first_where(name => @id_of(name) == id)
}

// The window under its present title. This is none if it's been removed.
pub fn Collection.find(self, id: Str) -> OwnWindow? {
  claim if result is some(window) { @records.has(window.name()) and @id_of(window.name()) == id }

  OwnWindow.named(try @name_with(id))
}

// This is none if the window isn't kept.
pub fn Collection.record_of(self, window: OwnWindow) -> Record? { try @records.get(window.name()) }

spec fn is_same(a: OwnWindow, b: OwnWindow) -> Bool { a.title == b.title and a.rows == b.rows }

spec fn differ_only_in(window: OwnWindow, before: Collection, after: Collection) -> Bool {
  every other: OwnWindow {
    is_same(other, window) or after.record_of(other) == before.record_of(other)
  }
}

// A new window has a bare table, and one that's already kept is left as it is.
pub fn Collection.keep(edit self, window: OwnWindow) -> Kept {
  claim @record_of(window) == (old @record_of(window) else Record {})
  claim differ_only_in(window, old self, self)

  name = window.name()
  if not @records.has(name) {
    @records[name] = Record {}

    // Until the first rename, every id is its own window's name, so this name will do. After it, a
    // renamed window may have this name for its id, so the count of renames goes in front. That
    // can't be a name, since rows have no digits. Nor can another window have been given it, since
    // that one would have had to give up this name by a rename, which raises the count.
    if @renames > 0 { @ids[name] = "{@renames} {name}" }
  }

  Kept { id: @id_of(name), window }
}

pub fn Collection.remove(edit self, id: Str) {
  claim match old @find(id) {
    some(window) => @record_of(window) is none and differ_only_in(window, old self, self)
    none => identical(self, old self)
  }

  removed = (@find(id) else return).name()
  @records.retain((name, _) => name != removed)
  @ids.swap_remove(removed)
  prove every name: Text {
    name == removed or @records.get(name) == (old @records).get(name)
  }
}

// Work that's saved late doesn't bring back a window that another tab has removed.
pub fn Collection.update(edit self, id: Str, table: Table, hints: u32) {
  claim match old @find(id) {
    some(window) => @record_of(window) is not none and differ_only_in(window, old self, self)
    none => identical(self, old self)
  }

  window = @find(id) else return
  @records[window.name()].update(window.puzzle, table, hints)
}

pub fn Collection.rename(edit self, id: Str, typed_title: Str) fails WindowRefusal {
  spec title = unicode.trim(typed_title)
  claim if fails or old @find(id) is none { identical(self, old self) }
  claim if old @find(id) is some(window) {
    succeeds
      == (title == window.title
        or (1 <= title.char_count() <= 30 and not (old @records).has(name_of(title, window.rows))))
  }

  claim if succeeds and old @find(id) is some(window) {
    @find(id) is some(renamed)
      and renamed.title == title
      and identical(renamed.puzzle, window.puzzle)
      and @record_of(renamed) == old @record_of(window)
  }

  // No work is lost or changed, and no bay moves or takes another's id or a title it wasn't given.
  claim @records.values() == (old @records).values()
  claim every k, name in (old @records).keys() {
    @id_of(@records.key_at(k)) == old @id_of(name)
      and (old @id_of(name) == id or @records.key_at(k) == name)
  }

  window = @find(id) else return
  retitled = window.retitled(typed_title)
  (old_name, new_name) = (window.name(), retitled.name())
  if new_name == old_name { return }
  if @records.has(new_name) { fail WindowRefusal.already_kept }

  @change_name(old_name, new_name)
  prove identical(OwnWindow.named(new_name), some(retitled))
}

// The record stays where it is among the others, and takes its id along.
fn Collection.change_name(edit self, old_name: Str, new_name: Str) {
  proved require @records.has(old_name) and not @records.has(new_name)
  claim @records.values() == (old @records).values()
  claim @records.keys()
    == (old @records).keys().map(name => if name == old_name { new_name } else { name })
  claim @records.get(new_name) == (old @records).get(old_name)
  claim @id_of(new_name) == old @id_of(old_name)
  claim every id: Text {
    if old @name_with(id) == old_name { @name_with(id) == new_name }
  }

  claim every name: Text {
    name == old_name or name == new_name or @id_of(name) == old @id_of(name)
  }

  var records = Map<Text, Record>()
  for name, record in @records {
    records[if name == old_name { new_name } else { name }] = record
  }

  @records = records
  @ids[new_name] = @id_of(old_name)
  @ids.swap_remove(old_name)
  @renames += 1
}
