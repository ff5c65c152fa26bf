// Joins the runs that a drop or a slide lays across each other. None of this knows the original
// window.
import ./finish { is_alone }
import ./grid { Axis, Cell }
import ./pane { Pane }
import ./pieces { Move }
import ./runs { Run, run_through }
import ./table { Table }

pub type Refusal = in_the_way | no_crossing | crossing_elsewhere(letter: u8)

// A piece that's about to land. `above` has just its panes, where they're going, and `below` has
// the rest.
pub data Layers { above: Table, below: Table }

type Source = met | rack | elsewhere

// The pane that's chosen for a joint, and where it was.
data Choice { cell: Cell, id: Int, source: Source }

// The table after the player drops or slides a piece.
pub fn dropped(table: Table, piece: [Cell], move: Move) -> Table {
  layers = Layers.of(table, piece, move)
  joints = layers.above.laid.keys().filter(cell => layers.is_joint(cell))

  // The piece's own pane holds each joint until its crossing is chosen.
  var opened = copy table
  opened.lift_all(joints)
  var landed = pieces.moved(opened, piece, move) else fail Refusal.in_the_way
  if not joints.all(cell => keeps_spellings(layers, landed, cell)) { fail Refusal.in_the_way }

  // The panes that meet come before loose ones, and a tie goes to the runs as they lie.
  choices = [false, true]
      .filter_map(is_turned => choose_crossings(table, layers, landed, joints, is_turned))
      .min_by(
        way => (way.count(it => it.source == :elsewhere), way.count(it => it.source == :rack))
      )
    else fail Refusal.no_crossing
  for choice in choices {
    if choice.source == :elsewhere {
      fail Refusal.crossing_elsewhere(table.panes[choice.id].letter)
    }

    landed.lay(choice.id, choice.cell)
  }

  landed
}

pub fn Layers.of(table: Table, piece: [Cell], move: Move) -> Layers {
  var above = Table(copy table.panes), below = copy table
  for cell in piece { above.lay(table.laid[cell], move.of(cell)) }
  below.lift_all(piece)
  Layers { above, below }
}

// Whether a run of the piece lies across another run here, at a letter that they share.
fn Layers.is_crossed(self, cell: Cell) -> Bool {
  @above.pane_at(cell) is some(pane)
    and @below.pane_at(cell)?.letter == pane.letter
    and Axis.all.any(
      axis => not is_alone(@above, cell, axis) and not is_alone(@below, cell, axis.other())
    )
}

// A joint is where two runs cross, and no two overlap along one line.
fn Layers.is_joint(self, cell: Cell) -> Bool {
  @is_crossed(cell)
    and Axis.all.all(axis => is_alone(@above, cell, axis) or is_alone(@below, cell, axis))
}

// Whichever of a joint's two runs lies along the axis.
fn Layers.run_at(self, joint: Cell, axis: Axis) -> Run {
  if is_alone(@above, joint, axis) {
    run_through(@below, joint, axis)
  } else {
    run_through(@above, joint, axis)
  }
}

// A run would spell something else if other glass came up against either end.
fn keeps_spellings(layers: Layers, landed: Table, joint: Cell) -> Bool {
  Axis.all.all(axis => {
    (before, after) = (layers.run_at(joint, axis), run_through(landed, joint, axis))
    after.start == before.start and after.letters() == before.letters()
  })
}

// A pane for each joint, with which every crossed run counts up, either as it lies or once turned.
fn choose_crossings(
  table: Table,
  layers: Layers,
  landed: Table,
  joints: [Cell],
  is_turned: Bool,
) -> List<Choice>? {
  all_count_up = layers.above.laid.all((cell, _) => {
    not layers.is_crossed(cell)
      or Axis.all.all(
        axis => would_count_up(landed, joints, run_through(landed, cell, axis), is_turned)
      )
  })

  if not all_count_up { return none }

  var choices = List<Choice>()
  for cell in joints {
    wanted = crossing_for(landed, cell, is_turned)
    choices.push(try candidates(table, layers, cell).first_where(it => {
      table.panes[it.id] == wanted and choices.all(earlier => earlier.id != it.id)
    }))
  }

  choices
}

// Every pane, with those that a joint would rather have first.
fn candidates(table: Table, layers: Layers, cell: Cell) -> List<Choice> {
  [layers.below.laid[cell], layers.above.laid[cell]].map(id => Choice { cell, id, source: :met })
    + table.loose().map(id => Choice { cell, id, source: :rack })
    + table.laid.map((_, id) => Choice { cell, id, source: :elsewhere })
}

// Whether the run would count up, if each joint had the crossing that it calls for.
fn would_count_up(landed: Table, joints: [Cell], run: Run, is_turned: Bool) -> Bool {
  panes = run.cells().map(cell => {
    if joints.has(cell) {
      crossing_for(landed, cell, is_turned)
    } else {
      landed.panes[landed.laid[cell]]
    }
  })

  Run { ..run, panes }.first_break(numbering(run.axis, is_turned)) is none
}

// The one crossing that would count on from a joint's neighbors, whether or not the window has it.
fn crossing_for(landed: Table, joint: Cell, is_turned: Bool) -> Pane {
  across = number_between(landed, joint, numbering(:across, is_turned), :across)
  down = number_between(landed, joint, numbering(:down, is_turned), :down)
  Pane { ..landed.panes[landed.laid[joint]], numbers: :crossing(across, down) }
}

fn number_between(landed: Table, joint: Cell, axis: Axis, read_as: Axis) -> Int {
  if landed.pane_at(joint.step(axis)) is some(next) { return next.number(read_as) - 1 }
  landed.panes[landed.laid[joint.step(axis, count: -1)]].number(read_as) + 1
}

// Which of a crossing's numbers counts in a run that lies along the axis.
fn numbering(axis: Axis, is_turned: Bool) -> Axis {
  if is_turned { axis.other() } else { axis }
}
