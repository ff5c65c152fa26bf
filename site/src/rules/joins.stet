// Joins the runs that a drop or a slide lays across each other. None of this knows the original
// window.
import ./grid { Axis, Cell }
import ./pane { Pane }
import ./pieces { Move, is_blocked, is_dropped, loses_only_stand_ins }
import ./runs { Run, is_line, run_through }
import ./table { Table }

part proofs/joins

pub type DropRefusal = in_the_way | no_crossing | crossing_elsewhere(letter: u8)

// A piece that's about to land. `above` has just its panes, where they're going, and `below` has
// the rest.
data Layers { above: Table, below: Table }

type Source = met | rack | elsewhere

// The pane that's chosen for a joint, and where it was.
data Pick { id: Int, source: Source }

type Picks = Map<Cell, Pick>

// The table after the player drops or slides a piece.
pub fn dropped(table: Table, piece: [Cell], move: Move) -> Table {
  spec glass = Layers.of(table, piece, move)
  claim if succeeds { result.panes == table.panes }

  // Where no runs cross, only a stand-in gives way.
  claim if every cell, _ in glass.above.laid { not glass.is_crossed(cell) } {
    if any cell in piece { is_blocked(table, piece, move, cell) } {
      fails :in_the_way
    } else {
      succeeds
        and is_dropped(table, result, piece, move)
        and loses_only_stand_ins(table, result, piece, move)
    }
  }

  // The whole piece lands.
  claim if succeeds {
    every cell in piece { move.image(cell) is some(target) and result.laid.has(target) }
  }

  // Where runs do cross, they're joined and none is spoiled.
  claim if succeeds and any cell, _ in glass.above.laid { glass.is_crossed(cell) } {
    is_joined(table, glass, result) and spoils_none(glass.joined_runs(), result)
  }

  layers = Layers.of(table, piece, move)
  if not layers.above.laid.any((cell, _) => layers.is_crossed(cell)) {
    return pieces.moved(table, piece, move) else fail DropRefusal.in_the_way
  }

  landed = land_across(table, piece, move, layers) else fail DropRefusal.in_the_way
  after = joined(table, layers, landed)

  // Without this step, the proof takes a long search.
  prove spoils_none(glass.joined_runs(), after)
  after
}

// Each run spells what it did, and they all count up as they lie, or all once they're turned.
spec fn spoils_none(lines: [Run], after: Table) -> Bool {
  opaque
  any is_turned: Bool {
    every run in lines { is_unspoiled(after, run, is_turned) }
  }
}

// The run's squares are a whole line, with its letters, and with numbers that count up.
spec fn is_unspoiled(table: Table, run: Run, is_turned: Bool) -> Bool {
  opaque
  has_clear_ends(table, run)
    and (every k, pane in run.panes {
      table.pane_along(run.start, run.axis, k)?.letter == pane.letter
    })
    and every k in 1..run.panes.size {
      table.pane_along(run.start, run.axis, k - 1) is some(previous)
        and table.pane_along(run.start, run.axis, k) is some(pane)
        and pane.follows(previous, if is_turned { run.axis.other() } else { run.axis })
    }
}

spec fn has_clear_ends(table: Table, run: Run) -> Bool {
  table.pane_along(run.start, run.axis, -1) is none
    and table.pane_along(run.start, run.axis, run.panes.size) is none
}

// Each joint has a crossing, which is one of the panes that met there or a loose one. Every other
// square has the pane that was there, or that the piece brought.
spec fn is_joined(before: Table, layers: Layers, after: Table) -> Bool {
  layers.fills_same_cells(after) and every cell, id in after.laid {
    if layers.joints().has(cell) {
      after.panes[id].is_crossing() and (layers.holds(cell, id) or before.place_of(id) is none)
    } else {
      layers.holds(cell, id)
    }
  }
}

spec fn Layers.fills_same_cells(self, table: Table) -> Bool {
  every cell: Cell {
    table.laid.has(cell) == (@above.laid.has(cell) or @below.laid.has(cell))
  }
}

spec fn Layers.holds(self, cell: Cell, id: Int) -> Bool {
  @above.laid.get(cell) == id or @below.laid.get(cell) == id
}

spec fn Layers.are_of(self, table: Table, piece: [Cell], move: Move) -> Bool {
  @above.panes == table.panes
    and @below.panes == table.panes
    and (every cell in piece {
      table.laid.has(cell)
        and move.image(cell) is some(target)
        and @above.laid.get(target) == table.laid.get(cell)
    })
    and (every cell, _ in @above.laid { move.covers(piece, cell) })
    and every cell: Cell {
      @below.laid.get(cell) == if piece.has(cell) { none } else { table.laid.get(cell) }
    }
}

fn Layers.of(table: Table, piece: [Cell], move: Move) -> Layers {
  claim result.are_of(table, piece, move)

  var above = Table(copy table.panes), below = copy table
  for cell in piece { above.lay(table.laid[cell], move.of(cell)) }
  below.lift_all(piece)
  Layers { above, below }
}

// Whether a run of the piece lies across another run here, at a letter that they share.
fn Layers.is_crossed(self, cell: Cell) -> Bool {
  @above.pane_at(cell) is some(pane)
    and @below.pane_at(cell)?.letter == pane.letter
    and Axis.all.any(
      axis => not @above.is_alone(cell, axis) and not @below.is_alone(cell, axis.other())
    )
}

// A joint is where two runs cross, and no two overlap along one line, unless one of them is a rung.
fn Layers.joints(self) -> List<Cell> {
  claim every cell in result { @above.laid.has(cell) and @is_crossed(cell) }
  claim every cell, _ in @above.laid {
    if @is_crossed(cell) and not @is_overlapped(cell) { result.has(cell) }
  }

  @above.laid.keys()
    .filter(cell => @is_crossed(cell) and (not @is_overlapped(cell) or @overlaps_only_rungs(cell)))
}

// Runs that lie side by side make a line between them. It's a rung if all its panes are crossed.
fn Layers.overlaps_only_rungs(self, cell: Cell) -> Bool {
  Axis.all.all(
    axis => @is_rung(run_through(@above, cell, axis)) or @is_rung(run_through(@below, cell, axis))
  )
}

fn Layers.is_rung(self, line: Run) -> Bool { line.cells().all(cell => @is_crossed(cell)) }

fn Layers.is_overlapped(self, cell: Cell) -> Bool {
  Axis.all.any(axis => not @above.is_alone(cell, axis) and not @below.is_alone(cell, axis))
}

// The two runs of every joint, as they were before they met.
fn Layers.joined_runs(self) -> List<Run> {
  claim every run in result { @has_line(run) }
  claim every cell in @joints() {
    every axis: Axis {
      any run in result { run.axis == axis and run.passes_through(cell) }
    }
  }

  var found = List<Run>()
  for joint in @joints() {
    found.push(@run_at(joint, :across))
    found.push(@run_at(joint, :down))
  }

  found
}

fn Layers.run_at(self, joint: Cell, axis: Axis) -> Run {
  proved require @is_crossed(joint)
  claim @has_line(result) and result.axis == axis and result.passes_through(joint)

  (upper, lower) = (run_through(@above, joint, axis), run_through(@below, joint, axis))
  if upper.panes.size > lower.panes.size { upper } else { lower }
}

spec fn Layers.has_line(self, run: Run) -> Bool { is_line(@above, run) or is_line(@below, run) }

// Lands the piece, whose own pane holds each joint until the crossing is chosen.
fn land_across(table: Table, piece: [Cell], move: Move, layers: Layers) -> Table? {
  proved require layers.are_of(table, piece, move) and piece.size > 1
  claim if result is some(landed) { is_merged(table, layers, landed) }

  var opened = copy table
  opened.lift_all(layers.joints())
  pieces.moved(opened, piece, move)
}

// Sets a crossing in each joint.
fn joined(table: Table, layers: Layers, landed: Table) -> Table {
  proved require is_merged(table, layers, landed)
  claim if succeeds {
    result.panes == table.panes and is_joined(table, layers, result)
  }

  claim if succeeds { spoils_none(layers.joined_runs(), result) }

  to_join = layers.joined_runs()
  prove to_join == layers.joined_runs()
  if to_join.any(run => is_lengthened(landed, run)) { fail DropRefusal.in_the_way }
  lines = overlapped_lines(layers, landed) + to_join[..]
  picks = best_crossings(table, layers, landed, lines) else fail DropRefusal.no_crossing
  prove every run in to_join { lines.has(run) }

  var after = copy landed
  for cell, pick in picks {
    invariant after.panes == landed.panes
    invariant every other, it in picks { _rest.has(other) or it.source != :elsewhere }
    invariant every other: Cell {
      after.laid.get(other)
        == if _rest.has(other) { landed.laid.get(other) } else { planned_id(landed, picks, other) }
    }

    if pick.source == :elsewhere {
      fail DropRefusal.crossing_elsewhere(table.panes[pick.id].letter)
    }

    after.lay(pick.id, cell)
  }

  proof picks_spoil_none(table, layers, landed, picks, after, layers.joined_runs())
  after
}

// A run would spell something else if other glass came up against either end.
fn is_lengthened(landed: Table, run: Run) -> Bool {
  claim result == not has_clear_ends(landed, run)

  [-1, run.panes.size].any(count => landed.laid.has(run.start.step(run.axis, count: count)))
}

// Where runs overlap along one line, no crossing is fetched. But if one of them is also crossed
// there, both lines still have to count up.
fn overlapped_lines(layers: Layers, landed: Table) -> List<Run> {
  layers.above.laid.keys()
    .filter(cell => layers.is_crossed(cell) and not layers.joints().has(cell))
    .flat_map(cell => Axis.all.map(axis => run_through(landed, cell, axis)))
}

// The panes that meet come before loose ones, and a tie goes to the runs as they lie.
fn best_crossings(table: Table, layers: Layers, landed: Table, lines: [Run]) -> Picks? {
  claim if result is some(picks) {
    are_suitable(table, layers, landed, picks) and any is_turned: Bool {
      every run in lines { counts_up(landed, picks, run, is_turned) }
    }
  }

  as_they_lie = choose_crossings(table, layers, landed, lines, false)
  once_turned = choose_crossings(table, layers, landed, lines, true) else return as_they_lie
  if as_they_lie is some(picks) and fetched(picks) <= fetched(once_turned) { return picks }
  once_turned
}

// How many of the panes are laid elsewhere, and how many are loose.
fn fetched(picks: Picks) -> (Int, Int) {
  (picks.count((_, it) => it.source == :elsewhere), picks.count((_, it) => it.source == :rack))
}

// A pane for each joint, with which every line counts up, either as it lies or once turned.
fn choose_crossings(
  table: Table,
  layers: Layers,
  landed: Table,
  lines: [Run],
  is_turned: Bool,
) -> Picks? {
  claim if result is some(picks) {
    are_suitable(table, layers, landed, picks)
      and every run in lines { counts_up(landed, picks, run, is_turned) }
  }

  var picks: Picks = Map()
  for k, cell in layers.joints() {
    invariant every other: Cell { picks.has(other) == layers.joints()[..k].has(other) }
    invariant are_distinct(picks)
    invariant every other, it in picks { is_suitable(table, layers, landed, other, it) }

    wanted = crossing_for(landed, layers.joints(), cell, is_turned)
    pick = try candidates(table, layers, cell).first_where(it => {
      table.panes[it.id] == wanted and picks.all((_, earlier) => earlier.id != it.id)
    })

    picks[cell] = pick
  }

  if lines.all(run => would_count_up(landed, picks, run, is_turned)) { picks } else { none }
}

// Every pane, with those that a joint would rather have first.
fn candidates(table: Table, layers: Layers, cell: Cell) -> List<Pick> {
  claim every pick in result { is_from_source(table, layers, cell, pick) }

  [layers.below.laid[cell], layers.above.laid[cell]].map(id => Pick { id, source: :met })
    + table.loose().map(id => Pick { id, source: :rack })
    + table.laid.values().map(id => Pick { id, source: :elsewhere })
}

// Whether the run would count up, with the chosen panes in its joints.
fn would_count_up(landed: Table, picks: Picks, run: Run, is_turned: Bool) -> Bool {
  claim if result { counts_up(landed, picks, run, is_turned) }

  panes = run.cells().map(cell => landed.panes[picks.get(cell)?.id else landed.laid[cell]])
  Run { ..run, panes }.first_break(numbering(run.axis, is_turned)) is none
}

// The one crossing that would count on in both of a joint's lines. The window may not have it.
fn crossing_for(landed: Table, joints: [Cell], joint: Cell, is_turned: Bool) -> Pane {
  numbers = Axis.all.map(read_as => {
    line = run_through(landed, joint, numbering(read_as, is_turned))
    at = line.cells().find(joint) else panic("the line passes through the joint")

    // The count comes from a pane that's staying, if the line has one.
    from = line.cells().find_where(cell => not joints.has(cell)) else 0
    line.panes[from].number(read_as) + at - from
  })

  Pane { ..landed.panes[landed.laid[joint]], numbers: :crossing(numbers[0], numbers[1]) }
}

// Which of a crossing's numbers counts in a run that lies along the axis.
fn numbering(axis: Axis, is_turned: Bool) -> Axis {
  if is_turned { axis.other() } else { axis }
}
