import random
import ./designer { design }
import ./generators { all_words }
import ./helpers { longest_words }
import ./themes { Theme }

fn answer(title: Str, words: Str) -> Text {
  window = make(title, words) catch refusal { return refusal.message() }
  "{window.title}: {lines_of(window.puzzle).sorted().join(" ")}"
}

test answer {
  "Four o'clock", "tea, Cake CAKE\nscone"  => "Four o'clock: CAKE SCONE TEA"
  "\u{a0} a  <b> ", ",tea,,\tcake\r\n"     => "a  <b>: CAKE TEA"
  "   ", "cat ox"                          => "Give it a title of 1 to 30 characters."
  "Try", "cat tomatoes ox dog OX"          => "Not built in: TOMATOES, OX."
  "Try", "café"                            => "Not built in: CAFÉ."
  "Try", ""                                => "Use 2 to 10 words."
  "Try", "cat CAT"                         => "Use 2 to 10 words."
  "Try", "{longest_words} cat hat rat bat" => "Use 2 to 10 words."
  "Try", "{longest_words}s"                => "Use at most 64 letters."
  "Try", "cat hat dog"                     => "No place was found for DOG."
  "Try", "sky cat hat dog"                 => "No place was found for SKY, DOG."
}

test "a title's length is counted in characters" {
  character = each("a", "ë", "🌞")
  expect make(character.repeat(30), "tea cake") succeeds
  expect make(character.repeat(31), "tea cake") fails :title_length
}

fn expect_as_in_making(title: Str) {
  window = make("Tae", "tea cake")
  made = make(title, "tea cake") catch _ {
    expect window.retitled(title) fails :title_length
    return
  }

  expect window.retitled(title) == made
}

test "a new title is taken or refused as it would be in making the window" (title: Text) {
  expect_as_in_making(title)
}

test "a new title that's blank, padded or at the limit is taken or refused as in making the window" {
  character = each("a", "ë", "🌞", " ", "\u{a0}")
  for count in [0, 1, 30, 31] { expect_as_in_making("\u{a0} {character.repeat(count)}\t") }
}

test "three words can't all cross at one letter" {
  expect ["CAT", "CUP", "COW"]
    .map(word => "No place was found for {word}.")
    .has(answer("Try", "cat cup cow"))
}

test "64 letters make a window" {
  puzzle = make("Long", longest_words).puzzle
  expect puzzle.word_count() == 7 and puzzle.original.panes.size <= 58
}

type Count = Int where 2 <= it <= 10

test "any built-in words make a window of just those words, or get one of the last refusals" (
  count: Count,
  seed: u16,
) {
  set_time_limit(120s)
  var rng = random.new(seed)
  words = rng.sample(all_words, count)
  window = make("Try", words.join(" ")) catch refusal {
    expect if words.join("").size > 64 { refusal == :letter_count } else { refusal is :no_place(_) }
    return
  }

  expect window.puzzle.words() == Set.of(words) and window.puzzle.word_count() == count
}

test "every subject's window can be one's own" (theme: Theme, edition: u32) {
  set_time_limit(120s)
  puzzle = design(theme, edition)
  expect OwnWindow.of(theme.title, puzzle.rows())?.puzzle == puzzle
  expect theme.words().map(word => word.size).sorted().reversed()[..theme.word_count].sum() <= 64
}

test "a title and rows that the form couldn't have made are no window" {
  expect OwnWindow.of("Try", "CAT/..O/..P") is not none
  (title, rows) = each(
    ("", "CAT/..O/..P"),
    ("Try ", "CAT/..O/..P"),
    ("Try", ""),
    ("Try", "CAT"),
    ("Try", "CAT/..X/..P"),
    ("Try", "CAT.TOP"),
    ("Try", "CAT/A.O/T.P"),
    ("Try", ".CAT/...O/...P"),
    ("Try", "CAT/xxO/..P"),
  )

  expect OwnWindow.of(title, rows) is none
}

test "a sound crossword with eleven words or 65 letters is no window" {
  words = each("tea cake scone jam toast bread butter cream sugar milk pot", "{longest_words}s")
  attempt = arrange(words_typed(words))
  expect attempt.left_out == [] and Puzzle.of(attempt.drawing) is not none
  expect OwnWindow.of("Try", attempt.drawing.rows()) is none
}
