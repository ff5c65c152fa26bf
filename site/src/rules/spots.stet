// Where a word can go in a drawing, for the designer and the arranger. `early_design` relies on all
// of this, down to the order of the spots and the use of the Rng, so its answers must never change.
import random { Rng }
import ./drawing { Drawing }
import ./grid { Axis, Cell }

pub data Spot { start: Cell, axis: Axis, crossings: Int }

// A window looks best when it's about as wide as it's tall, and well filled.
pub fn sprawl(drawing: Drawing) -> Int {
  side = max(drawing.bounds().width(), drawing.bounds().height())
  100 * side * side / drawing.letters.size
}

pub fn write(edit drawing: Drawing, word: Str, spot: Spot) {
  for k, letter in word.bytes {
    drawing.letters[spot.start.step(spot.axis, count: k)] = letter
  }
}

fn sprawl_with(take drawing: Drawing, word: Str, spot: Spot) -> Int {
  write(edit drawing, word, spot)
  sprawl(drawing)
}

// The spot that has the most crossings, and then leaves the least sprawl. Ties are drawn by lot.
pub fn best_spot(drawing: Drawing, word: Str, edit rng: Rng) -> Spot? {
  var spots = spots_for(drawing, word)
  rng.shuffle(edit spots)
  spots.min_by(it => (-it.crossings, sprawl_with(copy drawing, word, it)))
}

// Everywhere that the word could cross what's drawn so far.
pub fn spots_for(drawing: Drawing, word: Str) -> List<Spot> {
  var spots = List<Spot>()
  for cell, letter in drawing.letters {
    axis: Axis = if drawing.has_neighbor(cell, :across) { :down } else { :across }
    for k, own in word.bytes {
      if own != letter { continue }
      if spot_at(drawing, word, cell.step(axis, count: -k), axis) is some(spot) { spots.push(spot) }
    }
  }

  spots
}

// A new word may touch others only where it crosses them.
fn spot_at(drawing: Drawing, word: Str, start: Cell, axis: Axis) -> Spot? {
  if [-1, word.size].any(k => drawing.letters.has(start.step(axis, count: k))) { return none }
  var crossings = 0
  for k, letter in word.bytes {
    cell = start.step(axis, count: k)
    if drawing.letters.get(cell) is some(there) {
      if there != letter or drawing.has_neighbor(cell, axis) { return none }
      crossings += 1
    } else if drawing.has_neighbor(cell, axis.other()) {
      return none
    }
  }

  Spot { start, axis, crossings }
}
