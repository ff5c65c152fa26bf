// Draws the windows and the player's steps that generated tests play with.
import random { Rng }
import ./bench { Bench }
import ./grid { Axis, Cell }
import ./own { make, most_words }
import ./pieces { Move, piece_at }
import ./puzzle { Puzzle }
import ./typing { type_letter }
import ./words { built_in }

pub const all_words: List<Text> = built_in.into_list()

// A window that's unlike the subjects', for the tests of play. Its words are long, or they share a
// start, an end or a few letters, so that one is often part of another.
pub fn odd_window(edit rng: Rng) -> Puzzle {
  loop {
    model = all_words[rng.below(all_words.size)]
    kind = rng.below(4)
    alike = all_words.filter(word => match kind {
      0 => word.size >= 8
      1 => word.starts_with(model[..3])
      2 => word.ends_with(model[model.size - 3..])
      else => word.bytes.all(letter => model.bytes.has(letter))
    })

    words = rng.sample(alike, min(alike.size, rng.between(2, most_words)))
    window = make("Odd", words.join(" ")) catch _ { continue }
    return window.puzzle
  }
}

// As many words as a window may have, all of one length, and with the same start or the same end.
pub fn alike_window(edit rng: Rng) -> Puzzle {
  loop {
    model = all_words[rng.below(all_words.size)]
    (start, end) = if rng.chance(0.5) { (model[..3], "") } else { ("", model[model.size - 3..]) }
    alike =
      all_words.filter(it => it.size == model.size and it.starts_with(start) and it.ends_with(end))
    if alike.size < most_words { continue }
    window = make("Alike", rng.sample(alike, most_words).join(" ")) catch _ { continue }
    return window.puzzle
  }
}

// The squares are few, so that steps often meet.
type Near = Int where 0 <= it <= 3

pub type Step =
  | choose(Near, Near)
  | tap(pane: u8)
  | key(pane: u8)
  | drop_loose(pane: u8, Near, Near)
  | drag(pane: u8, onto: u8, is_alone: Bool)
  | slide(Axis, is_back: Bool)
  | turn
  | put_back

// A step names a pane by its place in the rack or on the table, and is skipped if there's none.
pub fn take_step(edit bench: Bench, step: Step) {
  (loose, laid) = (bench.table.loose(), bench.table.laid.keys())
  match step {
    :choose(x, y) => bench.choose(Cell { x, y })
    :tap(pane) => bench.lay(pick(loose, pane) else return)
    :key(pane) =>
      _ = type_letter(edit bench, bench.table.panes[pick(loose, pane) else return].letter)
    :drop_loose(pane, x, y) => bench.drop_loose(pick(loose, pane) else return, Cell { x, y })
    :drag(pane, onto, is_alone) => {
      move = Move { from: pick(laid, pane) else return, to: pick(laid, onto) else return }
      piece: List<Cell> = if is_alone { [move.from] } else { piece_at(bench.table, move.from) }
      bench.drop_piece(piece, move) catch _ { return }
    }
    :slide(axis, is_back) => bench.slide(axis, if is_back { -1 } else { 1 }) catch _ { return }
    :turn => bench.turn()
    :put_back => bench.put_back()
  }
}

pub fn pick<T: Copy>(items: [T], choice: u8) -> T? {
  if items.is_empty() { none } else { items[Int(choice) % items.size] }
}
