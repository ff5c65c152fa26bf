// Draws windows. It only proposes them: `Puzzle.of` decides whether one is sound.
import random { Rng }
import ./drawing { Drawing }
import ./grid { Axis, origin }
import ./puzzle { Puzzle }
import ./spots { Spot, best_spot, sprawl, write }
import ./themes { Theme }

const sketches_compared = 12
const early_pets: List<Text> = ["CAT", "DOG", "PONY", "FISH", "PUPPY", "MOUSE"]

// Each edition of a subject is its own window, and is the same for everyone.
pub fn design(theme: Theme, edition: Int) -> Puzzle {
  if theme != :pets or edition == 0 { return early_design(theme, edition) }

  // Two words always make a cross, so comparing sketches would only pick the shortest words.
  best_of(1, theme, theme.words(), edition)
}

// The window that's meant by a saved game which has only its edition, so this must never change.
pub fn early_design(theme: Theme, edition: Int) -> Puzzle {
  words = if theme == :pets { early_pets } else { theme.words() }
  best_of(sketches_compared, theme, words, edition)
}

fn best_of(count: Int, theme: Theme, words: [Text], edition: Int) -> Puzzle {
  var rng = random.stream(edition, Int(theme))
  var sketches = List<Drawing>()
  while sketches.size < count {
    if sketch(theme, words, edit rng) is some(drawing) { sketches.push(drawing) }
  }

  best = sketches.min_by(sprawl) else panic("there are sketches")

  // Hints break ties by the order of the letters, so that has to be the order of the rows, as it is
  // in a saved game or a link.
  Puzzle.of(Drawing.read(best.rows()))
    else panic("the designer drew a window that breaks the rules")
}

// Crosses the subject's words in a random order. This is none if too few of them would cross.
fn sketch(theme: Theme, take words: List<Text>, edit rng: Rng) -> Drawing? {
  rng.shuffle(edit words)
  var drawing = Drawing {}
  write(edit drawing, words[0], Spot { start: origin, axis: Axis.all[rng.below(2)], crossings: 0 })
  var count = 1
  for word in words[1..] {
    spot = best_spot(drawing, word, edit rng) else continue
    write(edit drawing, word, spot)
    count += 1
    if count == theme.word_count { return drawing }
  }

  none
}
