// Gives the player's correct runs their places in the original window. Runs that cross as the
// original's did are placed as one fit, and runs that cross anywhere else are placed apart.
import ./grid { Axis, Cell }
import ./pieces { Move, spread }
import ./seating
import ./stretches { Stretch, find_stretches }
import ./table { Table }

// Touching panes on the table, and the move that takes them to their places in the original.
pub data Fit { cells: List<Cell>, to_original: Move }

// The whole run is in this fit, which takes it to one of its places.
pub spec fn Fit.holds(self, run: Stretch) -> Bool {
  run.ways.has(@to_original) and every cell in run.cells { @cells.has(cell) }
}

pub spec fn Fit.is_made_of(self, runs: [Stretch]) -> Bool {
  not @cells.is_empty() and every cell in @cells {
    any run in runs { @holds(run) and run.cells.has(cell) }
  }
}

pub fn Fit.places(self) -> List<Cell> {
  claim result.size == @cells.size
  claim every k, cell in @cells { @to_original.image(cell) == result[k] }

  @cells.map(cell => @to_original.of(cell))
}

// The cells whose panes are marked otherwise than those that the original had there.
pub fn Fit.stand_ins(self, table: Table, original: Table) -> List<Cell> {
  @cells.filter(cell => table.pane_at(cell) != original.pane_at(@to_original.of(cell)))
}

// Its places in words across and in words down. Two fits may share a crossing if each has one half.
pub fn Fit.slots(self) -> Set<(Cell, Axis)> {
  places = @places()
  var slots = Set<(Cell, Axis)>()
  for place in places {
    for axis in Axis.all {
      if places.has(place.step(axis)) { slots.extend([(place, axis), (place.step(axis), axis)]) }
    }
  }

  slots
}

// The ways that one group of panes fits, with those that change it least first.
data Group { ways: List<Fit> }

spec fn Group.holds(self, run: Stretch) -> Bool {
  every way in @ways { way.holds(run) }
}

spec fn Group.is_made_of(self, runs: [Stretch]) -> Bool {
  every way in @ways { way.is_made_of(runs) }
}

// The fits, largest first, and an earlier one may give up its first choice to make room for a
// later. One that there's no room for overlaps another, and is merged with it if a hint needs its
// panes.
pub fn find_fits(table: Table, original: Table) -> List<Fit> {
  spec runs = find_stretches(table, original)
  claim every run in runs {
    any fit in result { fit.holds(run) }
  }

  claim every fit in result {
    fit.is_made_of(runs) and fit.cells.size <= result[0].cells.size
  }

  var kept = List<Group>(), placed = List<Fit>(), overlapping = List<Fit>()
  found = groups(table, original)
  for k, group in found {
    invariant has_a_way_each(kept, placed)
    invariant every it in kept { found.has(it) }
    invariant every fit in overlapping { fit.is_made_of(runs) }
    invariant every it in found[..k] { kept.has(it) or overlapping.any(fit => it.ways.has(fit)) }

    kept.push(group)
    if (place_last(group, placed) else place_all(kept)) is some(fits) {
      placed = fits
    } else {
      overlapping.push(kept.remove(kept.size - 1).ways[0])
    }
  }

  // It's better to turn one run than to exchange another's panes.
  best = place_all(kept.map(group => closest_ways(group, table, original))) else placed
  prove has_a_way_each(kept, best)
  all = (best + overlapping).sorted_by(fit => -fit.cells.size)
  prove every it in found { all.any(fit => it.ways.has(fit)) }
  all
}

spec fn has_a_way_each(groups: [Group], fits: [Fit]) -> Bool {
  fits.size == groups.size and every k, group in groups { group.ways.has(fits[k]) }
}

fn closest_ways(group: Group, table: Table, original: Table) -> Group {
  claim every way in result.ways { group.ways.has(way) }

  fewest = group.ways[0].stand_ins(table, original).size
  Group { ways: group.ways.filter(way => way.stand_ins(table, original).size == fewest) }
}

// The group takes its first way that's still free, and the others stay where they are.
fn place_last(group: Group, placed: [Fit]) -> List<Fit>? {
  taken = Set.of(placed.flat_map(fit => fit.slots().into_list()))
  placed + [try group.ways.first_where(way => not way.slots().has_any(taken))]
}

fn place_all(groups: [Group]) -> List<Fit>? {
  claim if result is some(fits) { has_a_way_each(groups, fits) }

  var numbers = Map<(Cell, Axis), Int>()
  runs = groups.map(group => group.ways.map(way => {
    way.slots().into_list().map(slot => copy numbers.get_or_insert(slot, numbers.size))
  }))

  chosen = try seating.seat(runs, numbers.size)
  List.filled_by(groups.size, k => copy groups[k].ways[chosen[k]])
}

// Each correct run is in one group, and the largest group comes first.
fn groups(table: Table, original: Table) -> List<Group> {
  spec all = find_stretches(table, original)
  claim every run in all { result.any(group => group.holds(run)) }
  claim every group in result { group.is_made_of(all) }

  var rest = find_stretches(table, original), found = List<Group>()
  while largest_piece(rest) is some(runs) {
    invariant every run in rest { all.has(run) }
    invariant every run in all { rest.has(run) or found.any(group => group.holds(run)) }

    found.push(group_of(runs, table, original))
    rest.retain(run => not runs.has(run))
  }

  found
}

fn group_of(runs: [Stretch], table: Table, original: Table) -> Group {
  proved require every run in runs { not run.cells.is_empty() }
  claim every run in runs { result.holds(run) }
  claim result.is_made_of(runs)

  cells = cells_of(runs)
  ways = runs[0].ways
    .filter(move => runs.all(run => run.ways.has(move)))
    .map(move => Fit { cells, to_original: move })
    .sorted_by(fit => (fit.stand_ins(table, original).size, fit.to_original.is_turned))
  Group { ways }
}

// The runs that cover most, of those that are joined and that one move takes to their places.
fn largest_piece(runs: [Stretch]) -> List<Stretch>? {
  claim if result is some(piece) {
    every run in piece { runs.has(run) }
  } else {
    every run in runs { run.ways.is_empty() }
  }

  var candidates = List<List<Stretch>>()
  for first in runs {
    for move in first.ways {
      agreeing = runs.filter(run => run.ways.has(move))
      cells = spread(first.cells[0], (here, there) => {
        agreeing.any(run => run.cells.has(here) and run.cells.has(there))
      })

      candidates.push(agreeing.filter(run => cells.has(run.cells[0])))
    }
  }

  candidates.max_by(piece => cells_of(piece).size)
}

fn cells_of(runs: [Stretch]) -> List<Cell> {
  claim every cell: Cell { result.has(cell) == runs.any(run => run.cells.has(cell)) }

  Set.of(runs.flat_map(run => copy run.cells)).into_list().sorted_by(cell => (cell.y, cell.x))
}
