import ./grid { origin }

// Two have one title, two have one original, and two have the same words lying the other way.
type Which = Int where 0 <= it <= 3

fn window(which: Which) -> OwnWindow {
  (title, rows) = [
    ("7", "CAT/..O/..P"),
    ("7", "CAT/O../W.."),
    ("CAT/O../W.. 7", "CAT/O../W.."),
    ("7", "COW/A../T.."),
  ][which]

  OwnWindow.of(title, rows) else panic("not a window")
}

type Step = keep(Which) | remove(Which) | work(Which, hints: u8) | reload

test "a collection agrees with a plain list, newest first" (steps: List<Step>) {
  var collection = Collection(), model = List<(Which, u32?)>()
  for step in steps {
    match step {
      :keep(which) => {
        collection.keep(window(which))
        if not model.any(it => it.0 == which) { model.insert(0, (which, none)) }
      }
      :remove(which) => {
        collection.remove(window(which))
        model.retain(it => it.0 != which)
      }
      :work(which, hints) => {
        var table = window(which).puzzle.bare_table()
        table.lay(which, origin)
        collection.update(window(which), table, hints)
        if model.find_where(it => it.0 == which) is some(k) { model[k].1 = u32(hints) }
      }
      :reload => collection = json.decode<Collection>(json.encode(collection))
    }

    expect collection.windows() == model.map(it => window(it.0))
  }

  for (which, hints) in model {
    record = collection.record_of(window(which)) else panic("it's listed")
    expect record.hints == (hints else 0)
    expect record.table_for(window(which).puzzle).place_of(which) == hints.map(_ => origin)
  }
}

test "a damaged name hides only its own window, and damaged work gives a bare table" {
  collection = json.decode<Collection>(
    `{"records":{"CTA 7":{},"CAT/..O/..P 7":{"laid":[{"pane":5,"x":0,"y":0}]}}}`
  )

  expect collection.windows() == [window(0)]
  expect collection.record_of(window(0))?.table_for(window(0).puzzle).laid.size == 0
}
