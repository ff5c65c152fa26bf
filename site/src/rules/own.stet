// A window of the player's own, which they made or were sent.
import unicode
import ./arranger { arrange }
import ./drawing { Drawing }
import ./puzzle { Puzzle }
import ./runs { all_runs }
import ./words { is_word }

pub const longest_title = 30
pub const fewest_words = 2
pub const most_words = 10
pub const most_letters = 64

pub type WindowRefusal =
  | title_length
  | not_built_in(List<Text>)
  | word_count
  | letter_count
  | no_place(List<Text>)
  | already_kept

pub fn WindowRefusal.message(self) -> Text {
  match self {
    :title_length => "Give it a title of 1 to {longest_title} characters."
    :not_built_in(words) => "Not built in: {words.join(", ")}."
    :word_count => "Use {fewest_words} to {most_words} words."
    :letter_count => "Use at most {most_letters} letters."
    :no_place(words) => "No place was found for {words.join(", ")}."
    :already_kept => "Another of your windows has that title and the same panes."
  }
}

// Its puzzle can be finished, as every puzzle can, and follows from its rows alone.
pub type OwnWindow {
  pub readonly title: Text,
  pub readonly rows: Text,
  pub readonly puzzle: Puzzle,
}
  claim identical(puzzle_for(@title, @rows), some(@puzzle))
  claim is_within_limits(@title, lines_of(@puzzle))

spec fn is_within_limits(title: Str, words: [Text]) -> Bool {
  1 <= title.char_count() <= 30
    and (every word in words { is_word(word) })
    and 2 <= words.size <= 10
    and words.sum(word => word.size) <= 64
}

fn fits_as_title(title: Str) -> Bool { 1 <= title.char_count() <= longest_title }

// The first of the refusals that don't depend on how the words are crossed.
fn refusal_of(title: Str, words: [Text]) -> WindowRefusal? {
  claim (result is none) == is_within_limits(title, words)

  if not fits_as_title(title) { return :title_length }
  unknown = words.filter(word => not is_word(word))
  if not unknown.is_empty() { return :not_built_in(unknown) }
  if not (fewest_words <= words.size <= most_words) { return :word_count }
  if words.sum(word => word.size) > most_letters { return :letter_count }
  none
}

// The original's words, with any repeats.
fn lines_of(puzzle: Puzzle) -> List<Text> { all_runs(puzzle.original).map(run => run.text()) }

// The title and rows may come from anywhere.
pub fn OwnWindow.of(title: Str, rows: Str) -> OwnWindow? {
  claim if result is some(window) { window.title == title and window.rows == rows }

  OwnWindow { title, rows, puzzle: try puzzle_for(title, rows) }
}

// Each window has just one way to be written, so that two which look the same are the same.
fn puzzle_for(title: Str, rows: Str) -> Puzzle? {
  claim if result is some(puzzle) {
    identical(Puzzle.of(Drawing.read(rows)), result)
      and is_within_limits(title, lines_of(puzzle))
      and not rows.has(' ')
  }

  // Judging a huge drawing would take minutes.
  drawing = Drawing.read(rows)
  if drawing.letters.size > most_letters or rows.has(' ') { return none }
  puzzle = try Puzzle.of(drawing)
  words = lines_of(puzzle)
  if refusal_of(title, words) is not none or Set.of(words).size != words.size { return none }
  if unicode.trim(title) != title or puzzle.rows() != rows { return none }
  puzzle
}

// A window is kept and sent under its name, which says all that there is to know of it.
pub fn name_of(title: Str, rows: Str) -> Text { "{rows} {title}" }

pub fn OwnWindow.name(self) -> Text {
  claim identical(OwnWindow.named(result), some(self))

  name_of(@title, @rows)
}

pub fn OwnWindow.named(name: Str) -> OwnWindow? {
  claim if result is some(window) { name_of(window.title, window.rows) == name }

  (rows, title) = name.cut(' ')
  OwnWindow.of(try title, rows)
}

// In capitals, once each, and in the order typed.
fn words_typed(text: Str) -> List<Text> {
  Set.of(unicode.words(text.replace(",", " ")).map(word => unicode.upper(word))).into_list()
}

// Makes a window from what was typed in the form.
pub fn make(typed_title: Str, typed_words: Str) -> OwnWindow fails WindowRefusal {
  claim if succeeds { result.title == unicode.trim(typed_title) }
  claim if succeeds {
    is_permutation(lines_of(result.puzzle), words_typed(typed_words))
  }

  (title, words) = (unicode.trim(typed_title), words_typed(typed_words))
  if refusal_of(title, words) is some(refusal) { fail refusal }
  attempt = arrange(words)
  left_out = words.filter(word => attempt.left_out.has(word))
  if not left_out.is_empty() { fail WindowRefusal.no_place(left_out) }

  window = OwnWindow.of(title, attempt.drawing.rows()) else panic("the search broke the rules")
  if lines_of(window.puzzle).sorted() != words.sorted() { panic("the search changed the words") }
  window
}

// The same window under the title that was typed.
pub fn OwnWindow.retitled(self, typed_title: Str) -> OwnWindow fails WindowRefusal {
  claim succeeds == (1 <= unicode.trim(typed_title).char_count() <= 30)
  claim if succeeds { result.title == unicode.trim(typed_title) }
  claim if succeeds { result.rows == @rows and identical(result.puzzle, @puzzle) }

  title = unicode.trim(typed_title)
  if not fits_as_title(title) { fail WindowRefusal.title_length }
  OwnWindow.of(title, @rows) else panic("only the title has changed")
}
