import ./grid { origin }

// Two have one title, two have one original, and two have the same words lying the other way.
type Which = Int where 0 <= it <= 3

fn window(which: Which) -> OwnWindow {
  (title, rows) = [
    ("7", "CAT/..O/..P"),
    ("7", "CAT/O../W.."),
    ("CAT/O../W.. 7", "CAT/O../W.."),
    ("7", "COW/A../T.."),
  ][which]

  OwnWindow.of(title, rows) else panic("not a window")
}

// An id is picked from all that were ever given out, since a tab may hold one for any time.
type Step =
  | keep(Which)
  | remove(pick: u8)
  | work(pick: u8, hints: u8)
  | rename(pick: u8, Title)
  | reload

table Title | typed: Str      | trimmed: Str {
  first     | "7"             | "7"
  second    | "CAT/O../W.. 7" | "CAT/O../W.. 7"
  padded    | " 1 7 "         | "1 7"
  blank     | " "             | ""
}

data Bay { id: Text, title: Text, rows: Text, hints: u32? = none }

fn Bay.window(self) -> OwnWindow { OwnWindow.of(@title, @rows) else panic("not a window") }

fn pane_for(hints: u32) -> Int { Int(hints) % 5 }

test "a collection agrees with a plain list, newest first" (steps: List<Step>) {
  set_time_limit(120s)
  var collection = Collection(), model = List<Bay>(), ids: List<Text> = ["never given out"]
  var removed = Map<Text, OwnWindow>()
  for step in steps {
    match step {
      :keep(which) => {
        (title, rows) = (window(which).title, window(which).rows)
        id = collection.keep(window(which)).id
        if model.first_where(it => it.title == title and it.rows == rows) is some(bay) {
          expect id == bay.id
        } else {
          // An id is only used again for the very window that was removed with it.
          expect not ids.has(id) or removed.get(id) == window(which)
          model.insert(0, Bay { id, title, rows })
          ids.push(id)
        }
      }
      :remove(pick) => {
        id = ids[Int(pick) % ids.size]
        collection.remove(id)
        if model.first_where(it => it.id == id) is some(bay) { removed[id] = bay.window() }
        model.retain(it => it.id != id)
      }
      :work(pick, hints) => {
        id = ids[Int(pick) % ids.size]
        var table = (collection.find(id) else window(0)).puzzle.bare_table()
        table.lay(pane_for(hints), origin)
        collection.update(id, table, hints)
        if model.find_where(it => it.id == id) is some(k) { model[k].hints = u32(hints) }
      }
      :rename(pick, title) => {
        id = ids[Int(pick) % ids.size]
        k = model.find_where(it => it.id == id)
        rows = k.map(at => model[at].rows)
        if k is none {
          collection.rename(id, title.typed)
        } else if title == :blank {
          expect collection.rename(id, title.typed) fails :title_length
        } else if model.any(it => it.id != id and it.title == title.trimmed and it.rows == rows) {
          expect collection.rename(id, title.typed) fails :already_kept
        } else if k is some(at) {
          collection.rename(id, title.typed)
          model[at].title = title.trimmed
        }
      }
      :reload => collection = json.decode<Collection>(json.encode(collection))
    }

    expect collection.windows() == model.map(it => Kept { id: it.id, window: it.window() })
    for id in ids {
      expect collection.find(id) == model.first_where(it => it.id == id)?.window()
    }
  }

  for bay in model {
    record = collection.record_of(bay.window()) else panic("it's listed")
    expect record.hints == (bay.hints else 0)
    place = record.table_for(bay.window().puzzle).place_of(pane_for(record.hints))
    expect place == bay.hints.map(_ => origin)
  }
}

test "a window from before there were ids keeps its work, and is still found by its first name" {
  var collection = json.decode<Collection>(`{"records":{"CAT/..O/..P 7":{"hints":3}}}`)
  first_name = window(0).name()
  expect collection.find(first_name) == window(0)
  collection.rename(first_name, "8")
  renamed = collection.find(first_name) else panic("it's lost")
  expect renamed.title == "8" and collection.record_of(renamed)?.hints == 3
}

test "a window that takes a renamed one's old title is never mistaken for it" {
  var collection = Collection()
  first = collection.keep(window(0)).id
  collection.rename(first, "8")
  second = collection.keep(window(0)).id
  expect [first, second].map(id => collection.find(id)?.title) == ["8", "7"]
  collection.remove(first)
  collection.remove(second)
  _ = collection.keep(window(0))
  expect collection.find(first) is none
}

test "a damaged name hides only its own window, and damaged work gives a bare table" {
  collection = json.decode<Collection>(
    `{"records":{"CTA 7":{},"CAT/..O/..P 7":{"laid":[{"pane":5,"x":0,"y":0}]}}}`
  )

  expect collection.windows().map(kept => kept.window) == [window(0)]
  expect collection.record_of(window(0))?.table_for(window(0).puzzle).laid.size == 0
}
