import ./designer { design }
import ./grid { Cell }
import ./runs { all_runs }
import ./themes { Theme }
import ./words { built_in }

fn list(words: Str) -> List<Text> { words.words().list().map(word => copy word) }

fn words_in(drawing: Drawing) -> List<Text> {
  all_runs(drawing.cut()).map(run => run.text()).sorted()
}

test "the best attempt leaves out as few words as it can" {
  expect arrange(list("DOG CAT HAT")).left_out == ["DOG"]
  expect arrange(list("CAT CUP COW")).left_out.size == 1
  expect arrange(list("FOX BOX CAT HAT CUP")).left_out.sorted() == ["BOX", "FOX"]
}

test "the words of a subject's window are all crossed, and the same way in any order" (
  theme: Theme,
  edition: u32,
  seed: u8,
) {
  set_time_limit(120s)
  var words = design(theme, edition).words().into_list(), rng = random.new(seed)
  attempt = arrange(words)
  expect attempt.left_out == [] and words_in(attempt.drawing) == words.sorted()
  rng.shuffle(edit words)
  expect arrange(words).drawing == attempt.drawing
}

test "the subjects' own words make windows that are as compact as theirs" {
  set_time_limit(120s)
  puzzles = Theme.all.flat_map(theme => List.filled_by(4, edition => design(theme, edition)))
  expect puzzles.sum(it => sprawl(arrange(it.words().into_list()).drawing))
    <= puzzles.sum(it => sprawl(Drawing.of(it.original)))
}

// The model lays words through one another with no care for what they touch, and judges only the
// whole: its lines have to be just those words, and no four letters may make a square.
fn is_crossword(drawing: Drawing, words: [Text]) -> Bool {
  has_square = drawing.letters.any((cell, _) => {
    [(1, 0), (0, 1), (1, 1)].all(((x, y)) => drawing.letters.has(cell.plus(Cell { x, y })))
  })

  not has_square and words_in(drawing) == words.sorted()
}

fn overlaid(take drawing: Drawing, word: Str, start: Cell, axis: Axis) -> Drawing? {
  for k, letter in word.bytes {
    if drawing.letters.get_or_insert(start.step(axis, count: k), letter) != letter { return none }
  }

  drawing
}

fn most_crossed(drawing: Drawing, laid: [Text], rest: [Text]) -> Int {
  var most = if is_crossword(drawing, laid) { laid.size } else { 0 }
  for word in rest {
    for cell, letter in drawing.letters {
      for k, own in word.bytes {
        axis: Axis = if drawing.has_neighbor(cell, :across) { :down } else { :across }
        if own != letter or most == laid.size + rest.size { continue }
        next = overlaid(drawing, word, cell.step(axis, count: -k), axis) else continue
        most = max(most, most_crossed(next, laid + [word], rest.filter(it => it != word)))
      }
    }
  }

  most
}

type Few = Int where 2 <= it <= 5

test "of five words or fewer, as many are crossed as a plain model can cross" (
  count: Few,
  seed: u16,
) {
  set_time_limit(120s)
  var rng = random.new(seed)

  // Short words are the ones that barely cross, or barely don't.
  longest = each(3, 4)
  words = rng.sample(built_in.into_list().filter(word => word.size <= longest), count)
  most = words.map(word => most_crossed(Drawing.read(word), [word], words.filter(it => it != word)))
  attempt = arrange(words)
  expect words.size - attempt.left_out.size == most.max()

  // The sketches nearly always get there first, so the search is tried without them too.
  expect searched(words, Attempt.begin(words, :across)).left_out.size == attempt.left_out.size
  if most.max() != 1 {
    expect is_crossword(attempt.drawing, words.filter(it => not attempt.left_out.has(it)))
  }
}

test "the subjects' words that the sketches miss are crossed by the search" {
  words = list(
    each(
      "DOCK SHORE SHELL SHIP ROPE KEEL",
      "BELL FLUTE HARP MELODY TENOR LUTE OPERA",
      "HALL MOAT QUEEN SWORD TOWER KING KEEP LANCE GATE",
    )
  )

  expect words_in(arrange(words).drawing) == words.sorted()
}

test "the search gives up on ten words that cross in a great many ways, but never all together" {
  words = list("STRESSES SETTEES ASSISTS SEASHELL TRESSES SISTERS DRESSES FOREST BOB MOO")
  expect arrange(words).left_out.size == 1
}
