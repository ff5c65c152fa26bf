// Draws windows. It only proposes them: `Puzzle.of` decides whether one is sound.
import random { Rng }
import ./drawing { Drawing }
import ./grid { Axis, Cell, origin }
import ./puzzle { Puzzle }
import ./themes { Theme }

const sketches_compared = 12
const early_pets: List<Text> = ["CAT", "DOG", "PONY", "FISH", "PUPPY", "MOUSE"]

pub data Spot { start: Cell, axis: Axis, crossings: Int }

// Each edition of a subject is its own window, and is the same for everyone.
pub fn design(theme: Theme, edition: Int) -> Puzzle {
  if theme != :pets or edition == 0 { return early_design(theme, edition) }

  // Two words always make a cross, so comparing sketches would only pick the shortest words.
  best_of(1, theme, theme.words(), edition)
}

// The window that's meant by a saved game which has only its edition, so this must never change.
pub fn early_design(theme: Theme, edition: Int) -> Puzzle {
  words = if theme == :pets { early_pets } else { theme.words() }
  best_of(sketches_compared, theme, words, edition)
}

fn best_of(count: Int, theme: Theme, words: [Text], edition: Int) -> Puzzle {
  var rng = random.stream(edition, Int(theme))
  var sketches = List<Drawing>()
  while sketches.size < count {
    if sketch(theme, words, edit rng) is some(drawing) { sketches.push(drawing) }
  }

  best = sketches.min_by(sprawl) else panic("there are sketches")

  // Hints break ties by the order of the letters, so that has to be the order of the rows, as it is
  // in a saved game or a link.
  Puzzle.of(Drawing.read(best.rows()))
    else panic("the designer drew a window that breaks the rules")
}

// A window looks best when it's about as wide as it's tall, and well filled.
pub fn sprawl(drawing: Drawing) -> Int {
  side = max(drawing.bounds().width(), drawing.bounds().height())
  100 * side * side / drawing.letters.size
}

// Crosses the subject's words in a random order. This is none if too few of them would cross.
fn sketch(theme: Theme, take words: List<Text>, edit rng: Rng) -> Drawing? {
  rng.shuffle(edit words)
  var drawing = Drawing {}
  write(edit drawing, words[0], Spot { start: origin, axis: Axis.all[rng.below(2)], crossings: 0 })
  var count = 1
  for word in words[1..] {
    var spots = spots_for(drawing, word)
    rng.shuffle(edit spots)
    spot = spots.min_by(it => (-it.crossings, sprawl_with(copy drawing, word, it))) else continue
    write(edit drawing, word, spot)
    count += 1
    if count == theme.word_count { return drawing }
  }

  none
}

pub fn write(edit drawing: Drawing, word: Str, spot: Spot) {
  for k, letter in word.bytes {
    drawing.letters[spot.start.step(spot.axis, count: k)] = letter
  }
}

pub fn sprawl_with(take drawing: Drawing, word: Str, spot: Spot) -> Int {
  write(edit drawing, word, spot)
  sprawl(drawing)
}

// Everywhere that the word could cross what's drawn so far.
pub fn spots_for(drawing: Drawing, word: Str) -> List<Spot> {
  var spots = List<Spot>()
  for cell, letter in drawing.letters {
    axis: Axis = if drawing.has_neighbor(cell, :across) { :down } else { :across }
    for k, own in word.bytes {
      if own != letter { continue }
      if spot_at(drawing, word, cell.step(axis, count: -k), axis) is some(spot) { spots.push(spot) }
    }
  }

  spots
}

// A new word may touch others only where it crosses them.
fn spot_at(drawing: Drawing, word: Str, start: Cell, axis: Axis) -> Spot? {
  if [-1, word.size].any(k => drawing.letters.has(start.step(axis, count: k))) { return none }
  var crossings = 0
  for k, letter in word.bytes {
    cell = start.step(axis, count: k)
    if drawing.letters.get(cell) is some(there) {
      if there != letter or drawing.has_neighbor(cell, axis) { return none }
      crossings += 1
    } else if drawing.has_neighbor(cell, axis.other()) {
      return none
    }
  }

  Spot { start, axis, crossings }
}
