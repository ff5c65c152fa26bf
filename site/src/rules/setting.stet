// Sets fits as they were in the original, the same way round and with the same panes, at no cost to
// any other correct run.
import ./fits { Fit }
import ./grid { Axis, Cell }
import ./pieces { Move, spread }
import ./room { shift_to_clear }
import ./table { Table }

// Panes, by the cells that they're to lie in.
type Layout = Map<Cell, Int>

// The `parts` are the fits to set, largest first, and `panes` has a pane for each of their places.
data Plan { parts: List<Fit>, others: List<Fit>, panes: Layout }

// `to_table` takes a place in the original to its cell in the piece that was built. `sent_back`
// counts the panes that went to the rack, apart from those that were exchanged.
pub data Setting { to_table: Move, was_turned: Bool, was_exchanged: Bool, sent_back: Int }

// Builds one piece from the chosen fit and, if there's a `new_place` beside it, whatever goes
// there. Of the fits that are joined, the largest stays where it is, turning only if it has to.
pub fn set_fit(
  edit table: Table,
  original: Table,
  fits: [Fit],
  chosen: Fit,
  new_place: Cell?,
) -> Setting {
  before = copy table
  plan = plan_for(table, original, fits, chosen, new_place)
  built = piece_with(plan, chosen)
  host = host_of(plan, built)

  // Any other part is set on its own, in a clear place.
  var set_aside = List<Layout>(), done = copy built
  for part in plan.parts {
    if done.has(part.places()[0]) { continue }
    places = piece_with(plan, part)
    set_aside.push(layout_of(plan, places))
    done.extend(places)
  }

  for part in plan.parts {
    for cell in part.cells { table.lift(cell) }
  }

  for _, id in plan.panes {
    if table.place_of(id) is some(cell) { table.lift(cell) }
  }

  // All that's added to the host or merged into it arrives, even where no pane changes.
  wanted = layout_of(plan, built)
  joined = plan.parts.filter(part => part != host).flat_map(part => part.places())
  added = built.filter(place => not host.places().has(place))
  merged = (joined + added).map(place => to_table(host).of(place))
  arrivals = wanted.filter((cell, id) => before.laid.get(cell) != id or merged.has(cell)).keys()
  set_aside.append(make_room(edit table, original, wanted, arrivals, host, plan.others))
  for cell, id in wanted { table.lay(id, cell) }
  for layout in set_aside {
    shift = shift_to_clear(table, layout.keys())
    for cell, id in layout { table.lay(id, cell.plus(shift)) }
  }

  stand_ins = plan.parts.flat_map(it => it.stand_ins(before, original)).map(it => before.laid[it])
  Setting {
    to_table: to_table(host),
    was_turned: host.to_original.is_turned,
    was_exchanged: not stand_ins.is_empty(),
    sent_back: before.laid.count((_, id) => table.place_of(id) is none and not stand_ins.has(id)),
  }
}

// A fit has to be set too if it shares a pane with one that is, or has a pane that one needs. That
// comes to an end, since with every fit taken up there's a pane for every place.
fn plan_for(table: Table, original: Table, fits: [Fit], chosen: Fit, new_place: Cell?) -> Plan {
  var parts: List<Fit> = [chosen], places = Set.of(chosen.places())
  if new_place is some(place) {
    parts.extend(fits.filter(fit => fit.places().has(place)))
    places.add(place)
  }

  loop {
    parts.sort_by(fit => -fit.cells.size)
    for part in parts { places.extend(part.places()) }
    others = fits.filter(fit => not parts.has(fit))
    if others.first_where(fit => parts.any(part => share_a_pane(fit, part))) is some(crossing) {
      parts.push(crossing)
      continue
    }

    panes = pick_panes(table, original, parts, others, places)
    unfilled = places.keys().first_where(place => not panes.has(place))
      else return Plan { parts, others, panes }
    parts.push(lender(table, original, others, places, unfilled))
  }
}

fn share_a_pane(fit: Fit, other: Fit) -> Bool { fit.cells.any(cell => other.cells.has(cell)) }

// A place keeps its pane if that's the right one. Otherwise it gets one from the parts, the rack or
// the strays, or goes without if the other fits have them all.
fn pick_panes(
  table: Table,
  original: Table,
  parts: [Fit],
  others: [Fit],
  places: Set<Cell>,
) -> Layout {
  var picked = Layout()
  for part in parts {
    for cell in part.cells {
      offer(edit picked, table, original, table.laid[cell], part.to_original.of(cell))
    }
  }

  own = parts.flat_map(part => part.cells.map(cell => table.laid[cell]))
  unclaimed = table.laid.filter((cell, _) => not others.any(fit => fit.cells.has(cell))).values()
  for id in own + table.loose() + unclaimed {
    for place in places { offer(edit picked, table, original, id, place) }
  }

  picked
}

fn offer(edit picked: Layout, table: Table, original: Table, id: Int, place: Cell) {
  if original.pane_at(place) != table.panes[id] or picked.has(place) { return }
  if not picked.values().has(id) { picked[place] = id }
}

// A fit that has the pane for the `unfilled` place, and if possible one that doesn't need it
// for a further place.
fn lender(table: Table, original: Table, others: [Fit], places: Set<Cell>, unfilled: Cell) -> Fit {
  mark = original.pane_at(unfilled)
  holders = others.filter(fit => fit.cells.any(cell => table.pane_at(cell) == mark))
  holders.max_by(fit => {
    held = fit.cells.count(cell => table.pane_at(cell) == mark)
    held - fit.places().count(place => original.pane_at(place) == mark and not places.has(place))
  }) else panic("there's a pane for every place")
}

// The planned places that are joined to this part's.
fn piece_with(plan: Plan, part: Fit) -> List<Cell> {
  spread(part.places()[0], (_, place) => plan.panes.has(place))
}

fn host_of(plan: Plan, places: [Cell]) -> Fit {
  plan.parts.first_where(part => places.has(part.places()[0])) else panic("a piece has a part")
}

fn to_table(host: Fit) -> Move { Move { from: host.places()[0], to: host.cells[0] } }

fn layout_of(plan: Plan, places: [Cell]) -> Layout {
  move = to_table(host_of(plan, places))
  Map.of(places, place => (move.of(place), plan.panes[place]))
}

// Lifts whatever is in the way of the wanted panes, and returns the correct runs among it. Those
// that cross are kept together.
fn make_room(
  edit table: Table,
  original: Table,
  wanted: Layout,
  arrivals: [Cell],
  host: Fit,
  others: [Fit],
) -> List<Layout> {
  var lifted = List<Layout>()
  for start in wanted.keys() + obstacles(table, original, wanted, arrivals, host) {
    if not table.laid.has(start) { continue }
    cells = spread(start, (here, there) => {
      others.any(fit => fit.cells.has(here) and fit.cells.has(there))
    })

    if cells.size > 1 { lifted.push(Map.of(cells, cell => (cell, table.laid[cell]))) }
    for cell in cells { table.lift(cell) }
  }

  lifted
}

// The cells that have to be clear of wrong panes. They lie at the ends of each line that an arrival
// will be in, and beside it, except that a word may go on hanging from one of its old crossings.
fn obstacles(
  table: Table,
  original: Table,
  wanted: Layout,
  arrivals: [Cell],
  host: Fit,
) -> List<Cell> {
  from_table = Move { from: host.cells[0], to: host.places()[0] }
  lying_right =
    table.laid.filter((cell, id) => original.pane_at(from_table.of(cell)) == table.panes[id])
  right = Set.of(wanted.keys() + lying_right.keys())
  var cells = List<Cell>()
  for arrival in arrivals {
    for axis in Axis.all {
      line = spread(arrival, (here, there) => {
        right.has(there) and (here.step(axis) == there or there.step(axis) == here)
      })

      for cell in line {
        pane = original.pane_at(from_table.of(cell)) else panic("it has its place")
        for side in Axis.all.filter(it => it == axis or not pane.is_crossing()) {
          cells.extend([cell.step(side), cell.step(side, count: -1)])
        }
      }
    }
  }

  cells.filter(cell => not right.has(cell))
}
