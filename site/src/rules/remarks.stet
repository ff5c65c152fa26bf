// A sentence about the work in hand. Only a hint's says anything of the original window.
import ./bench { Bench }
import ./finish { is_finished, is_settled }
import ./grid { Axis, Cell }
import ./hints { Hint }
import ./joins { DropRefusal }
import ./runs { Run, is_overworked, run_through }
import ./table { Table }
import ./typing { number_wanted }

pub type Tone = plain | good | wrong | hint

pub data Remark { text: Text, tone: Tone = :plain }

pub fn remark_on(bench: Bench) -> Remark {
  table = bench.table
  if table.laid.is_empty() {
    return Remark { text: "Tap a pane marked 1 to begin a word." }
  }

  if table.loose().is_empty() { return on_full_table(table) }
  cell = bench.active_cell()
    else return Remark { text: "Tap a loose pane to lay it in the blue square." }
  on_pane(
    table,
    cell,
    if table.is_alone(cell, bench.axis) { bench.axis.other() } else { bench.axis },
  )
}

// With nothing left to lay, the player needs to hear what keeps the window from being finished.
fn on_full_table(table: Table) -> Remark {
  if is_finished(table) {
    return Remark { text: "Every pane has its place.", tone: :good }
  }

  for cell, id in table.laid {
    if is_settled(table, cell, table.panes[id]) { continue }
    return Remark { text: fault_at(table, cell), tone: :wrong }
  }

  Remark { text: "These are all words, but they don't join into one window.", tone: :wrong }
}

fn fault_at(table: Table, cell: Cell) -> Text {
  for axis in Axis.all {
    remark = on_pane(table, cell, axis)
    if not table.is_alone(cell, axis) and remark.tone != :good { return remark.text }
  }

  pane = table.panes[table.laid[cell]]
  if not pane.is_crossing() { return "{pane.label()} isn't in a word yet." }
  missing = if table.is_alone(cell, :across) { "across" } else { "down" }
  "The crossing {Char(pane.letter)} still needs its word {missing}."
}

fn on_pane(table: Table, cell: Cell, axis: Axis) -> Remark {
  pane = table.panes[table.laid[cell]]
  letter = Char(pane.letter)
  if is_overworked(table, cell) {
    return Remark {
      text: "That {letter} has one number, so it can be in only one word.",
      tone: :wrong,
    }
  }

  if not table.is_alone(cell, axis) { return on_run(run_through(table, cell, axis)) }
  match pane.numbers {
    :single(number) => Remark { text: "{letter} is letter {number} of its word." }
    :crossing(across, down) => Remark {
      text: "{letter} is letter {across} of a word across, and letter {down} of a word down.",
    }
  }
}

fn on_run(run: Run) -> Remark {
  letters = run.text()
  match run.reading() {
    :word => Remark { text: "{letters} is a word.", tone: :good }
    :beginning => Remark { text: "{letters} isn't a built-in word yet." }
    :fragment => Remark { text: "…{letters} needs its beginning." }
    :sideways => Remark {
      text: "By its crossing's numbers, {letters} runs {run.axis.other().name}. Turn it.",
      tone: :wrong,
    }
    :misnumbered(before, after) => Remark {
      text: "In {letters}, the numbers jump from {before} to {after}.",
      tone: :wrong,
    }
  }
}

pub fn on_refused_key(bench: Bench, letter: u8) -> Remark {
  text = match number_wanted(bench) {
    some(number) => "No loose {Char(letter)} is numbered {number}. Enter starts a new word."
    none => "There's no loose {Char(letter)}."
  }

  Remark { text, tone: :wrong }
}

pub fn on_refused_drop(refusal: DropRefusal) -> Remark {
  text = match refusal {
    :in_the_way => "Other panes are in the way."
    :no_crossing => "No crossing pane fits there."
    :crossing_elsewhere(letter) => "The crossing {Char(letter)} is elsewhere on the table."
  }

  Remark { text, tone: :wrong }
}

pub fn on_hint(table: Table, hint: Hint) -> Remark {
  letter = Char(table.panes[table.laid[hint.cell]].letter)
  var text = match hint.kind {
    :laid_pane => "The old window had {letter} here."
    :joined_runs => "Two of your runs met here in the old window."
    :only_exchanged => "The old window had another {letter} here."
    :only_turned => "The old window lay the other way."
  }

  text.add(changes(hint.was_turned, hint.was_exchanged))
  if hint.sent_back > 0 {
    text.add(" {hint.sent_back.with_noun("pane", "panes")} went back.")
  }

  Remark { text, tone: :hint }
}

// These are short, since a phone has room for only three lines.
table changes(was_turned: Bool, was_exchanged: Bool) -> Str {
  true  | true  => " Your panes are turned and exchanged."
  true  | false => " Your work is turned to match."
  false | true  => " Your panes are exchanged to match."
  false | false => ""
}
