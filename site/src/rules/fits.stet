// Gives the player's correct runs their places in the original window. Runs that cross as the
// original's did are placed as one fit, and runs that cross anywhere else are placed apart. Here a
// correct run is a Stretch, since it may be only a part of its line.
import ./grid { Axis, Cell }
import ./pieces { Move, spread }
import ./seating
import ./stretches { Stretch, find_stretches }
import ./table { Table }

// Touching panes on the table, and the move that takes them to their places in the original.
pub data Fit { cells: List<Cell>, to_original: Move }

// The whole stretch is in this fit, which takes it to one of its places.
pub spec fn Fit.holds(self, stretch: Stretch) -> Bool {
  stretch.moves.has(@to_original) and every cell in stretch.cells { @cells.has(cell) }
}

pub spec fn Fit.is_made_of(self, stretches: [Stretch]) -> Bool {
  not @cells.is_empty() and every cell in @cells {
    any stretch in stretches { @holds(stretch) and stretch.cells.has(cell) }
  }
}

pub fn Fit.places(self) -> List<Cell> {
  claim result.size == @cells.size
  claim every k, cell in @cells { @to_original.image(cell) == result[k] }

  @cells.map(cell => @to_original.of(cell))
}

// The cells whose panes are marked otherwise than those that the original had there.
pub fn Fit.stand_ins(self, table: Table, original: Table) -> List<Cell> {
  @cells.filter(cell => table.pane_at(cell) != original.pane_at(@to_original.of(cell)))
}

// Its places in words across and in words down. Two fits may share a crossing if each has one half.
pub fn Fit.slots(self) -> Set<(Cell, Axis)> {
  places = @places()
  var slots = Set<(Cell, Axis)>()
  for place in places {
    for axis in Axis.all {
      if places.has(place.step(axis)) { slots.extend([(place, axis), (place.step(axis), axis)]) }
    }
  }

  slots
}

// The fits that one group of panes could have, with those that change it least first.
data Group { fits: List<Fit> }

spec fn Group.holds(self, stretch: Stretch) -> Bool {
  every fit in @fits { fit.holds(stretch) }
}

spec fn Group.is_made_of(self, stretches: [Stretch]) -> Bool {
  every fit in @fits { fit.is_made_of(stretches) }
}

// A fit for each group, largest first. If no room is found for a group, which may only be because
// the search gave up, its fit overlaps another, and is merged with that if a hint needs its panes.
pub fn find_fits(table: Table, original: Table) -> List<Fit> {
  spec stretches = find_stretches(table, original)
  claim every stretch in stretches {
    any fit in result { fit.holds(stretch) }
  }

  claim every fit in result {
    fit.is_made_of(stretches) and fit.cells.size <= result[0].cells.size
  }

  found = groups(table, original)
  var placed = Placed {}, overlapping = List<Fit>()
  for k, group in found {
    invariant every it in placed.groups { found.has(it) }
    invariant every fit in overlapping { fit.is_made_of(stretches) }
    invariant every it in found[..k] {
      placed.groups.has(it) or overlapping.any(fit => it.fits.has(fit))
    }

    if not placed.add(group) { overlapping.push(group.fits[0]) }
  }

  placed.avoid_exchanges(table, original)
  all = (placed.fits + overlapping).sorted_by(fit => -fit.cells.size)
  prove every it in found { all.any(fit => it.fits.has(fit)) }
  all
}

// The groups that room has been found for, and the fit that each has for now.
type Placed { groups: List<Group> = [], fits: List<Fit> = [] }
  claim has_a_fit_each(@groups, @fits)

spec fn has_a_fit_each(groups: [Group], fits: [Fit]) -> Bool {
  fits.size == groups.size and every k, group in groups { group.fits.has(fits[k]) }
}

// The group takes its first fit that's still free. If none is, the earlier groups are moved to make
// room. Returns false, and leaves them where they are, if the search finds none.
fn Placed.add(edit self, group: Group) -> Bool {
  claim @groups == if result { old @groups + [group] } else { old @groups }

  taken = Set.of(@fits.flat_map(fit => fit.slots().into_list()))
  if group.fits.first_where(fit => not fit.slots().has_any(taken)) is some(free) {
    @fits.push(free)
  } else {
    @fits = search_for_room(@groups + [group]) else return false
  }

  @groups.push(group)
  true
}

// A group's first free fit may have more stand-ins than it needs to. It's better to turn one run
// than to exchange another's panes, so this looks for room for them all with the fewest.
fn Placed.avoid_exchanges(edit self, table: Table, original: Table) {
  claim @groups == old @groups

  @fits = search_for_room(@groups.map(group => closest_fits(group, table, original))) else return
}

fn closest_fits(group: Group, table: Table, original: Table) -> Group {
  claim every fit in result.fits { group.fits.has(fit) }

  fewest = group.fits[0].stand_ins(table, original).size
  Group { fits: group.fits.filter(fit => fit.stand_ins(table, original).size == fewest) }
}

// A fit for each group, of which no two overlap. This is none if there's no room for them all, and
// also if the search gives up first.
fn search_for_room(groups: [Group]) -> List<Fit>? {
  claim if result is some(fits) { has_a_fit_each(groups, fits) }

  var numbers = Map<(Cell, Axis), Int>()
  seats = groups.map(group => group.fits.map(fit => {
    fit.slots().into_list().map(slot => copy numbers.get_or_insert(slot, numbers.size))
  }))

  chosen = try seating.seat_all(seats, numbers.size)
  List.filled_by(groups.size, k => copy groups[k].fits[chosen[k]])
}

// Each correct run is in one group, and the largest group comes first.
fn groups(table: Table, original: Table) -> List<Group> {
  spec all = find_stretches(table, original)
  claim every stretch in all { result.any(group => group.holds(stretch)) }
  claim every group in result { group.is_made_of(all) }

  var rest = find_stretches(table, original), found = List<Group>()
  while largest_piece(rest) is some(stretches) {
    invariant every stretch in rest { all.has(stretch) }
    invariant every stretch in all {
      rest.has(stretch) or found.any(group => group.holds(stretch))
    }

    found.push(group_of(stretches, table, original))
    rest.retain(stretch => not stretches.has(stretch))
  }

  found
}

fn group_of(stretches: [Stretch], table: Table, original: Table) -> Group {
  proved require every stretch in stretches { not stretch.cells.is_empty() }
  claim every stretch in stretches { result.holds(stretch) }
  claim result.is_made_of(stretches)

  cells = cells_of(stretches)
  fits = stretches[0].moves
    .filter(move => stretches.all(stretch => stretch.moves.has(move)))
    .map(move => Fit { cells, to_original: move })
    .sorted_by(fit => (fit.stand_ins(table, original).size, fit.to_original.is_turned))
  Group { fits }
}

// The stretches that cover most, of those that are joined and that one move takes to their places.
fn largest_piece(stretches: [Stretch]) -> List<Stretch>? {
  claim if result is some(piece) {
    every stretch in piece { stretches.has(stretch) }
  } else {
    every stretch in stretches { stretch.moves.is_empty() }
  }

  var candidates = List<List<Stretch>>()
  for first in stretches {
    for move in first.moves {
      agreeing = stretches.filter(stretch => stretch.moves.has(move))
      cells = spread(first.cells[0], (here, there) => {
        agreeing.any(stretch => stretch.cells.has(here) and stretch.cells.has(there))
      })

      candidates.push(agreeing.filter(stretch => cells.has(stretch.cells[0])))
    }
  }

  candidates.max_by(piece => cells_of(piece).size)
}

fn cells_of(stretches: [Stretch]) -> List<Cell> {
  claim every cell: Cell {
    result.has(cell) == stretches.any(stretch => stretch.cells.has(cell))
  }

  Set.of(stretches.flat_map(stretch => copy stretch.cells))
    .into_list()
    .sorted_by(cell => (cell.y, cell.x))
}
