// Crosses words that the player chose. Like the designer it only proposes, but it has to use them
// all. It counts steps and not time, so the same words make the same window on every device.
import random { Rng }
import ./drawing { Drawing }
import ./grid { Axis, Cell, origin }
import ./spots { Spot, best_spot, spots_for, sprawl, write }

const sketches_compared = 12
const most_sketches = 60
const most_steps = 3_000

// With so few words, the search goes on until it has tried everything.
const few_words = 5

pub data Attempt { drawing: Drawing, left_out: List<Text> }

fn Attempt.begin(words: [Text], axis: Axis) -> Attempt {
  nothing = Attempt { drawing: Drawing {}, left_out: words }
  nothing.adding(words[0], Spot { start: origin, axis, crossings: 0 })
}

fn Attempt.adding(self, word: Str, spot: Spot) -> Attempt {
  var drawing = copy @drawing
  write(edit drawing, word, spot)
  Attempt { drawing, left_out: @left_out.filter(other => other != word) }
}

// The best attempt at crossing the words, which all have to be different.
pub fn arrange(words: [Text]) -> Attempt {
  require not words.is_empty()

  // The words that are hardest to cross go first.
  in_order = words.sorted().sorted_by(word => words.sum(other => shared_letters(word, other)))
  goal = words.size - (in_order.map(word => kin_of(word, in_order).size).max() else 0)
  searched(in_order, best_sketch(in_order, goal))
}

fn shared_letters(word: Str, other: Str) -> Int {
  if word == other { 0 } else { word.bytes.count(letter => other.bytes.has(letter)) }
}

// This word, and then all that a chain of shared letters leads to. No others can be in its window.
fn kin_of(first: Str, words: [Text]) -> List<Text> {
  var kin: List<Text> = [first]
  loop {
    next = words.first_where(word => {
      not kin.has(word) and kin.any(other => shared_letters(word, other) > 0)
    })

    kin.push(next else return kin)
  }
}

// The most compact of the fullest. No sketch can leave out fewer words than `goal`.
fn best_sketch(words: [Text], goal: Int) -> Attempt {
  var rng = random.new(0), sketches = List<Attempt>()
  while sketches.size < most_sketches
      and sketches.count(it => it.left_out.size == goal) < sketches_compared {
    sketches.push(sketch(words, edit rng))
  }

  sketches.min_by(it => (it.left_out.size, sprawl(it.drawing))) else panic("there are sketches")
}

// Crosses the words in a random order, as the designer does, but comes back to any that it skipped.
fn sketch(take words: List<Text>, edit rng: Rng) -> Attempt {
  rng.shuffle(edit words)
  var attempt = Attempt.begin(words, Axis.all[rng.below(2)])
  while next_spot(attempt, edit rng) is some((word, spot)) { attempt = attempt.adding(word, spot) }
  attempt
}

fn next_spot(attempt: Attempt, edit rng: Rng) -> (Text, Spot)? {
  for word in attempt.left_out {
    if best_spot(attempt.drawing, word, edit rng) is some(spot) { return (word, spot) }
  }

  none
}

// Looks for a fuller attempt than `best`, by trying every word in every spot.
fn searched(words: [Text], take best: Attempt) -> Attempt {
  var search = Search { best, steps_left: if words.size <= few_words { none } else { most_steps } }

  // Once every attempt that has a word has been tried, the rest can do without it.
  for k, first in words {
    kin = kin_of(first, words[k..])
    barred = words.filter(word => not kin.has(word))
    search.extend(Attempt.begin(kin + barred, :across), barred, Set())
  }

  search.best
}

data Search { best: Attempt, steps_left: Int? }

// A word's first cell and its direction.
type Placing = (Text, Cell, Axis)

// `tried` has the placings with which this attempt has already been extended in every way.
fn Search.extend(edit self, attempt: Attempt, barred: [Text], take tried: Set<Placing>) {
  if attempt.left_out.size < @best.left_out.size { @best = attempt }
  for word in attempt.left_out.filter(it => not barred.has(it)) {
    for spot in spots_for(attempt.drawing, word) {
      if @best.left_out.size <= barred.size or @steps_left == 0 { return }
      placing = (copy word, spot.start, spot.axis)
      if tried.has(placing) { continue }
      @steps_left = @steps_left.map(steps => steps - 1)
      @extend(attempt.adding(word, spot), barred, copy tried)
      tried.add(placing)
    }
  }
}
