// Each step that the player can take on the table.
import ./game
import ./messages
import ./rules/bench { Bench }
import ./rules/grid { Axis, Cell }
import ./rules/hints
import ./rules/joins { DropRefusal }
import ./rules/pieces { Move }
import ./rules/remarks
import ./rules/typing

pub fn choose(cell: Cell) { game.take_step(it => it.choose(cell)) }

pub fn lay(id: Int) { game.take_step(it => it.lay(id)) }

pub fn step_cursor(axis: Axis, count: Int) {
  game.take_step(it => it.cursor = it.cursor.step(axis, count: count))
}

pub fn start_new_run() { game.take_step(it => it.start_new_run(copy it.axis)) }

pub fn type_letter(letter: u8) {
  game.take_step(it => {
    if typing.type_letter(edit it, letter) { return }
    messages.report_refusal(remarks.on_refused_key(it, letter))
  })
}

pub fn slide(axis: Axis, count: Int) {
  game.take_step(it => {
    it.slide(axis, count) catch refusal { refuse_drop(refusal) }
  })
}

pub fn turn() { game.take_step(it => it.turn()) }

pub fn put_back() { game.take_step(it => it.put_back()) }

pub fn drop_loose(id: Int, cell: Cell) { game.take_step(it => it.drop_loose(id, cell)) }

pub fn drop_piece(piece: [Cell], move: Move) {
  game.take_step(it => {
    it.drop_piece(piece, move) catch refusal { refuse_drop(refusal) }
  })
}

fn refuse_drop(refusal: DropRefusal) { messages.report_refusal(remarks.on_refused_drop(refusal)) }

pub fn put_back_piece(piece: [Cell]) { game.take_step(it => it.table.lift_all(piece)) }

pub fn take_hint() {
  game.take_step(it => {
    hint = hints.give_hint(edit it, game.puzzle) else return
    game.count_hint()
    messages.report_hint(remarks.on_hint(it.table, hint), hint.cell)
  })
}

pub fn clear_table() {
  game.take_step(it => it = Bench { table: game.puzzle.bare_table() })
}
