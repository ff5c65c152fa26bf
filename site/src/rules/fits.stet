// Finds what the player has got right. A run fits if its marks are those of a stretch of the
// original window, wherever it lies on the table and whichever of two like panes it uses.
import ./grid { Cell, origin }
import ./pieces { Move, spread }
import ./table { Table }

// Touching panes on the table, and the move that takes them to their places in the original.
pub data Fit { cells: List<Cell>, to_original: Move }

pub fn Fit.places(self) -> List<Cell> { @cells.map(cell => @to_original.of(cell)) }

// The ways that one group of panes fits. "ST" might begin either STAR or STONE.
data Group { ways: List<Fit> }

// The fits of two panes or more, largest first. No two share a pane, or a place in the original.
pub fn find_fits(table: Table, original: Table) -> List<Fit> {
  var kept = List<Group>(), fits = List<Fit>(), rest = copy table
  loop {
    (group, placed) = next_group(rest, original, kept) else return fits
    for cell in group.ways[0].cells { rest.lift(cell) }
    kept.push(group)
    fits = placed
  }
}

// The largest group that the original has room for beside those that are kept, and a way to place
// them all. An earlier group may have to give up its first choice.
fn next_group(rest: Table, original: Table, kept: [Group]) -> (Group, List<Fit>)? {
  for group in groups(rest, original).sorted_by(it => -it.ways[0].cells.size) {
    if place_all(kept + [group], Set()) is some(placed) { return (group, placed) }
  }

  none
}

fn place_all(groups: [Group], taken: Set<Cell>) -> List<Fit>? {
  first = groups.first() else return []
  for way in first.ways {
    places = Set.of(way.places())
    if places.has_any(taken) { continue }
    if place_all(groups[1..], places.union(taken)) is some(others) { return [way] + others }
  }

  none
}

fn groups(table: Table, original: Table) -> List<Group> {
  var found = Map<List<Cell>, Group>()

  // A way that leaves the run as the player laid it comes before one that turns it.
  for is_turned in [false, true] {
    for cell, id in table.laid {
      for place, other in original.laid {
        if table.panes[id] != original.panes[other] { continue }
        fit = grow(table, original, Move { from: cell, to: place, is_turned })
        if fit.cells.size < 2 { continue }
        edit group = found.get_or_insert(fit.cells, Group { ways: [] })
        if not group.ways.has(fit) { group.ways.push(fit) }
      }
    }
  }

  found.values()
}

// All that fits along with the pane at `move.from`. The result is in a standard form, so that it's
// the same whichever of its panes it grew from.
fn grow(table: Table, original: Table, move: Move) -> Fit {
  cells = spread(move.from, (_, cell) => {
    table.pane_at(cell) is some(pane) and original.pane_at(move.of(cell)) == pane
  })

  Fit {
    cells: cells.sorted_by(cell => (cell.y, cell.x)),
    to_original: Move { from: origin, to: move.of(origin), is_turned: move.is_turned },
  }
}
