// The window that's being restored, and each thing that the player can do to it.
import ./rules/bench { Bench }
import ./rules/designer { design }
import ./rules/finish
import ./rules/grid { Cell }
import ./rules/pieces { Move }
import ./rules/runs
import ./rules/themes { Theme }

pub var theme = Theme.orchard
pub var puzzle = design(:orchard, 0)
pub var bench = Bench { table: @puzzle.bare_table() }

pub live table = @bench.table
pub live words_made = runs.words_made(@table)
pub live is_finished = finish.is_finished(@table)

pub fn choose(cell: Cell) { @bench.choose(cell) }

pub fn lay(id: Int) { @bench.lay(id) }

pub fn put_back() { @bench.put_back() }

pub fn drop_loose(id: Int, cell: Cell) { @bench.drop_loose(id, cell) }

pub fn drop_piece(piece: [Cell], move: Move) { _ = @bench.drop_piece(piece, move) }

pub fn put_back_piece(piece: [Cell]) {
  for cell in piece { @bench.table.lift(cell) }
}
