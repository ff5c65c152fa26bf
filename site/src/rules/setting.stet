// Sets fits as they were in the original, the same way round and with the same panes, at no cost to
// any other correct run.
import ./fits { Fit }
import ./grid { Axis, Cell, origin }
import ./layouts {
  Bond, Layout, are_all_apart, are_apart, has_bond, has_bond_at, has_no_pane_twice, has_pane,
  is_alike, is_bonded_in, is_parted, is_split, part_of, put_aside, put_down, shifted, take_piece,
}
import ./pieces { Move, spread }
import ./table { Table }

// The `parts` are the fits to set, largest first, and `panes` has a pane for each of their places.
data Plan { parts: List<Fit>, others: List<Fit>, panes: Layout }

// `to_table` takes a place in the original to its cell in the piece that was built. `sent_back`
// counts the panes that went to the rack, apart from those that were exchanged.
pub data Setting { to_table: Move, was_turned: Bool, was_exchanged: Bool, sent_back: Int }

// The `panes` are those that the original had in their places, and lie together as they did there.
pub spec fn is_rebuilt(table: Table, original: Table, panes: Layout) -> Bool {
  are_originals(table, original, panes) and every bond: Bond {
    if has_bond(panes, bond) { has_bond(table.laid, bond) }
  }
}

spec fn are_originals(table: Table, original: Table, panes: Layout) -> Bool {
  every place, id in panes {
    table.panes.get(id) is some(pane) and original.pane_at(place) == pane
  }
}

pub spec fn has_places(panes: Layout, fit: Fit) -> Bool {
  every cell in fit.cells {
    fit.to_original.image(cell) is some(place) and panes.has(place)
  }
}

pub spec fn are_set_or_whole(fits: [Fit], panes: Layout, before: Table, after: Table) -> Bool {
  every fit in fits { has_places(panes, fit) or stays_whole(fit, before, after) }
}

// The fit's panes lie together as they did.
pub spec fn stays_whole(fit: Fit, before: Table, after: Table) -> Bool {
  every bond: Bond {
    if is_within(fit, before, bond) { has_bond(after.laid, bond) }
  }
}

// Both panes of the bond are the fit's.
pub spec fn is_within(fit: Fit, table: Table, bond: Bond) -> Bool {
  any cell in fit.cells {
    has_bond_at(table.laid, bond, cell)
      and cell.along(bond.axis, 1) is some(next)
      and fit.cells.has(next)
  }
}

// Builds one piece from the chosen fit and, if there's a `new_place` beside it, whatever goes
// there. Of the fits that are joined, the largest stays where it is, turning only if it has to.
pub fn set_fit(
  edit table: Table,
  original: Table,
  fits: [Fit],
  chosen: Fit,
  new_place: Cell?,
) -> Setting {
  claim table.panes == old table.panes
  claim any panes: Layout {
    is_rebuilt(table, original, panes)
      and has_places(panes, chosen)
      and (if new_place is some(place) { panes.has(place) })
      and are_set_or_whole(fits, panes, old table, table)
  }

  before = copy table
  plan = plan_for(table, original, fits, chosen, new_place)
  host = carry_out(edit table, original, plan, chosen)

  stand_ins = plan.parts.flat_map(it => it.stand_ins(before, original)).map(it => before.laid[it])
  Setting {
    to_table: to_table(host),
    was_turned: host.to_original.is_turned,
    was_exchanged: not stand_ins.is_empty(),
    sent_back: before.laid.count((_, id) => table.place_of(id) is none and not stand_ins.has(id)),
  }
}

// Returns the host, which is the part that the chosen one's piece is built round.
fn carry_out(edit table: Table, original: Table, plan: Plan, chosen: Fit) -> Fit {
  proved require share_nothing(plan.parts, plan.others)
  proved require is_picked(plan.panes, table, original, plan.others)
  claim table.panes == old table.panes
  claim every bond: Bond {
    if has_bond(plan.panes, bond) { has_bond(table.laid, bond) }
  }

  claim every fit in plan.others { stays_whole(fit, old table, table) }

  var rest = copy plan.panes
  built = take_piece(edit rest, chosen.places()[0])
  host = host_of(plan, built)
  wanted = at_host(plan, built)
  arrivals = arrivals_in(wanted, table, plan, built, host)

  // Any other part is set on its own, in a clear place.
  apart = pieces_of(plan, rest)
  prove are_all_apart(apart, wanted)
  lift_parts(edit table, plan)
  prove are_all_apart(apart, table.laid)
  prove every fit in plan.others {
    every bond: Bond {
      if is_within(fit, old table, bond) { is_within(fit, table, bond) }
    }
  }

  in_the_way = obstacles(table, original, wanted, arrivals, host)
  set_down(edit table, wanted, apart, in_the_way, plan.others)
  host
}

// All that's added to the host or merged into it arrives, even where no pane changes.
fn arrivals_in(wanted: Layout, table: Table, plan: Plan, built: Layout, host: Fit) -> List<Cell> {
  joined = plan.parts.filter(part => part != host).flat_map(part => part.places())
  added = built.keys().filter(place => not host.places().has(place))
  merged = (joined + added).map(place => to_table(host).of(place))
  wanted.filter((cell, id) => table.laid.get(cell) != id or merged.has(cell)).keys()
}

// Lays the wanted panes in their cells, and finds clear places for the pieces that are `apart` and
// for any correct run that has to make way.
fn set_down(edit table: Table, wanted: Layout, apart: [Layout], in_the_way: [Cell], others: [Fit]) {
  proved require has_no_pane_twice(wanted) and are_apart(wanted, table.laid)
  proved require are_all_apart(apart, wanted) and are_all_apart(apart, table.laid)
  claim table.panes == old table.panes
  claim every bond: Bond {
    if is_bonded_in(apart, wanted, bond) { has_bond(table.laid, bond) }
  }

  claim every fit in others { stays_whole(fit, old table, table) }

  lifted = make_room(edit table, wanted.keys() + in_the_way, others)
  put_down(edit table, wanted)
  prove are_all_apart(apart, table.laid)
  put_aside(edit table, apart + lifted)
}

// A fit has to be set too if it shares a pane with one that is, or has a pane that one needs. That
// comes to an end, since with every fit taken up there's a pane for every place.
fn plan_for(table: Table, original: Table, fits: [Fit], chosen: Fit, new_place: Cell?) -> Plan {
  claim result.parts.has(chosen)
  claim every fit in fits { result.parts.has(fit) or result.others.has(fit) }
  claim every part in result.parts { has_places(result.panes, part) }
  claim if new_place is some(place) { result.panes.has(place) }
  claim share_nothing(result.parts, result.others)
  claim is_picked(result.panes, table, original, result.others)

  var parts: List<Fit> = [chosen], places = Set.of(chosen.places())
  if new_place is some(place) {
    parts.extend(fits.filter(fit => fit.places().has(place)))
    places.add(place)
  }

  loop {
    invariant if new_place is some(place) { places.has(place) }

    parts.sort_by(fit => -fit.cells.size)
    spec earlier = places
    for k, part in parts {
      invariant places.has_all(earlier)
      invariant every done in parts[..k] {
        every cell in done.cells { done.to_original.image(cell) is some(it) and places.has(it) }
      }

      places.extend(part.places())
    }

    others = fits.filter(fit => not parts.has(fit))
    if others.first_where(fit => parts.any(part => share_a_pane(fit, part))) is some(crossing) {
      parts.push(crossing)
      continue
    }

    panes = pick_panes(table, original, parts, others, places)
    unfilled = places.keys().first_where(place => not panes.has(place))
      else return Plan { parts, others, panes }
    parts.push(lender(table, original, others, places, unfilled))
  }
}

spec fn share_nothing(parts: [Fit], others: [Fit]) -> Bool {
  every part in parts {
    every cell in part.cells { not others.any(fit => fit.cells.has(cell)) }
  }
}

// None of the other fits has this pane.
spec fn is_free(id: Int, table: Table, others: [Fit]) -> Bool {
  every fit in others {
    every cell in fit.cells { table.laid.get(cell) != id }
  }
}

spec fn is_picked(panes: Layout, table: Table, original: Table, others: [Fit]) -> Bool {
  are_originals(table, original, panes)
    and has_no_pane_twice(panes)
    and every _, id in panes { is_free(id, table, others) }
}

fn share_a_pane(fit: Fit, other: Fit) -> Bool { fit.cells.any(cell => other.cells.has(cell)) }

// A place keeps its pane if that's the right one. Otherwise it gets one from the parts, the rack or
// the strays, or goes without if the other fits have them all.
fn pick_panes(
  table: Table,
  original: Table,
  parts: [Fit],
  others: [Fit],
  places: Set<Cell>,
) -> Layout {
  proved require share_nothing(parts, others)
  claim is_picked(result, table, original, others)

  var picked = Layout()
  for part in parts {
    invariant is_picked(picked, table, original, others)

    for cell in part.cells {
      invariant is_picked(picked, table, original, others)

      offer(edit picked, table, original, table.laid[cell], part.to_original.of(cell))
    }
  }

  own = parts.flat_map(part => part.cells.map(cell => table.laid[cell]))
  unclaimed = table.laid.filter((cell, _) => not others.any(fit => fit.cells.has(cell))).values()
  prove every id in own { is_free(id, table, others) }
  prove every id in unclaimed { is_free(id, table, others) }
  for id in own + table.loose() + unclaimed {
    invariant is_picked(picked, table, original, others)

    prove is_free(id, table, others)
    for place in places {
      invariant is_picked(picked, table, original, others)

      offer(edit picked, table, original, id, place)
    }
  }

  picked
}

fn offer(edit picked: Layout, table: Table, original: Table, id: Int, place: Cell) {
  if original.pane_at(place) != table.panes[id] or picked.has(place) { return }
  if not picked.values().has(id) { picked[place] = id }
}

// A fit that has the pane for the `unfilled` place, and if possible one that doesn't need it
// for a further place.
fn lender(table: Table, original: Table, others: [Fit], places: Set<Cell>, unfilled: Cell) -> Fit {
  mark = original.pane_at(unfilled)
  holders = others.filter(fit => fit.cells.any(cell => table.pane_at(cell) == mark))
  holders.max_by(fit => {
    held = fit.cells.count(cell => table.pane_at(cell) == mark)
    held - fit.places().count(place => original.pane_at(place) == mark and not places.has(place))
  }) else panic("there's a pane for every place")
}

fn host_of(plan: Plan, piece: Layout) -> Fit {
  plan.parts.first_where(part => piece.has(part.places()[0])) else panic("a piece has a part")
}

fn to_table(host: Fit) -> Move { Move { from: host.places()[0], to: host.cells[0] } }

// A piece of the original, moved to where its host lies on the table.
fn at_host(plan: Plan, piece: Layout) -> Layout {
  claim is_alike(piece, result)

  shifted(piece, to_table(host_of(plan, piece)).of(origin))
}

// Parts some of the planned panes into the pieces that they make, each where its host lies.
fn pieces_of(plan: Plan, panes: Layout) -> List<Layout> {
  proved require has_no_pane_twice(panes)
  claim is_split(panes, result, Layout())
  claim every bond: Bond {
    if has_bond(panes, bond) { result.any(it => has_bond(it, bond)) }
  }

  var pieces = List<Layout>(), rest = copy panes
  while not rest.is_empty() {
    invariant is_split(panes, pieces, rest)
    invariant every bond: Bond {
      if has_bond(panes, bond) { is_bonded_in(pieces, rest, bond) }
    }

    start = copy rest.key_at(0)
    pieces.push(at_host(plan, take_piece(edit rest, start)))
  }

  pieces
}

// Lifts the parts, and the planned panes wherever they lie.
fn lift_parts(edit table: Table, plan: Plan) {
  proved require share_nothing(plan.parts, plan.others)
  proved require every _, id in plan.panes { is_free(id, table, plan.others) }
  claim table.panes == old table.panes and are_apart(plan.panes, table.laid)
  claim every fit in plan.others {
    every cell in fit.cells { table.laid.get(cell) == (old table.laid).get(cell) }
  }

  planned = plan.panes.values()
  glass =
    table.laid.filter((cell, id) => planned.has(id) or plan.parts.any(it => it.cells.has(cell)))
  table.lift_all(glass.keys())
}

// Lifts whatever is in these cells, and returns the correct runs among it. Those that cross are
// kept together.
fn make_room(edit table: Table, in_the_way: [Cell], others: [Fit]) -> List<Layout> {
  claim table.panes == old table.panes and is_split(old table.laid, result, table.laid)
  claim every cell in in_the_way { not table.laid.has(cell) }
  claim every fit in others {
    every bond: Bond {
      if is_within(fit, old table, bond) { is_bonded_in(result, table.laid, bond) }
    }
  }

  spec before = table
  var lifted = List<Layout>()
  for k, start in in_the_way {
    invariant table.panes == before.panes and is_split(before.laid, lifted, table.laid)
    invariant every cell in in_the_way[..k] { not table.laid.has(cell) }
    invariant every fit in others {
      every bond: Bond {
        if is_within(fit, before, bond) {
          is_within(fit, table, bond) or lifted.any(it => has_bond(it, bond))
        }
      }
    }

    if not table.laid.has(start) { continue }
    piece = lift_runs(edit table, start, others)
    if piece.size > 1 { lifted.push(piece) }
  }

  lifted
}

// Lifts a pane, and the correct runs that are joined to it.
fn lift_runs(edit table: Table, start: Cell, others: [Fit]) -> Layout {
  claim table.panes == old table.panes and result.has(start)
  claim is_parted(old table.laid, result, table.laid)
  claim every fit in others {
    every bond: Bond {
      if is_within(fit, old table, bond) {
        is_within(fit, table, bond) or (has_bond(result, bond) and result.size > 1)
      }
    }
  }

  cells = spread(start, (here, there) => {
    others.any(fit => fit.cells.has(here) and fit.cells.has(there))
  })

  piece = part_of(table.laid, cells)
  table.lift_all(cells)
  prove every fit in others {
    every here in fit.cells {
      every there in fit.cells {
        if here.touches(there) { cells.has(here) == cells.has(there) }
      }
    }
  }

  piece
}

// The cells that have to be clear of wrong panes. They lie at the ends of each line that an arrival
// will be in, and beside it, except that a word may go on hanging from one of its old crossings.
fn obstacles(
  table: Table,
  original: Table,
  wanted: Layout,
  arrivals: [Cell],
  host: Fit,
) -> List<Cell> {
  from_table = Move { from: host.cells[0], to: host.places()[0] }
  lying_right =
    table.laid.filter((cell, id) => original.pane_at(from_table.of(cell)) == table.panes[id])
  right = Set.of(wanted.keys() + lying_right.keys())
  var cells = List<Cell>()
  for arrival in arrivals {
    for axis in Axis.all {
      line = spread(arrival, (here, there) => {
        right.has(there) and (here.step(axis) == there or there.step(axis) == here)
      })

      for cell in line {
        pane = original.pane_at(from_table.of(cell)) else panic("it has its place")
        for side in Axis.all.filter(it => it == axis or not pane.is_crossing()) {
          cells.extend([cell.step(side), cell.step(side, count: -1)])
        }
      }
    }
  }

  cells.filter(cell => not right.has(cell))
}
