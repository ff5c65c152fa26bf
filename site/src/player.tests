// What a player does and sees, for the page tests. The first orchard window is
//
//     . . P
//     B E E
//     U . A
//     D . R
import json
import test_tabs { BrowserTab, css, open_blank_tab, wait }
import ./rules/helpers
import ./rules/puzzle { Puzzle }
import ./rules/records { Record }
import ./rules/table { Table }
import ./rules/themes { Theme }

pub fn open_orchard() -> BrowserTab { open_window(:orchard) }

pub fn open_window(theme: Theme) -> BrowserTab {
  tab = open_blank_tab()
  tab.store(:local, "theme", "\"{theme.name}\"")
  tab.visit("/")
  tab
}

// Opens a saved game, whose table is as the rows show.
pub fn open_saved(puzzle: Puzzle, rows: [Str]) -> BrowserTab {
  open_saved_table(puzzle, helpers.laid_out(puzzle.original.panes, rows))
}

pub fn open_saved_table(puzzle: Puzzle, table: Table) -> BrowserTab {
  var record = Record {}
  record.update(puzzle, table, 0)
  tab = open_orchard()
  tab.store(:local, "chapel", `{"records":{"orchard":` + json.encode(record) + "}}")
  tab.reload()
  tab
}

pub fn choose_window(tab: BrowserTab, title: Str) {
  tab.click("Chapel")
  tab.click(css(".bay", showing: title))
}

// Fills in the form, which has to be open, and sends it.
pub fn try_to_make(tab: BrowserTab, title: Str, words: Str) {
  tab.type(css("form input"), title)
  tab.type(css("form textarea"), words)
  tab.click("Make it")
}

pub fn make_window(tab: BrowserTab, title: Str, words: Str) {
  tab.click("Chapel")
  tab.click("Make a window")
  try_to_make(tab, title, words)
}

// What the bays under "Your windows" say.
pub fn own_bays(tab: BrowserTab) -> List<Text> {
  tab.click("Chapel")
  (titles, states) = (tab.texts(css(".yours .bay > span")), tab.texts(css(".yours .bay small")))
  tab.click("Close")
  List.filled_by(titles.size, k => "{titles[k]}: {states[k]}")
}

// Chooses Remove in the chapel, which has to be open, and gives the answer.
pub fn remove_window(tab: BrowserTab, title: Str, answer: Str = "Remove") {
  tab.click("Remove {title}")
  tab.click(css(".confirm-buttons button", text: answer))
  wait(1s)
}

// Chooses Rename in the chapel, which has to be open, and sends the form.
pub fn rename_window(tab: BrowserTab, title: Str, new_title: Str) {
  tab.click("Rename {title}")
  tab.type("Title", new_title)
  tab.click("Rename it")
}

pub fn title_of(tab: BrowserTab) -> Text { tab.texts(css("h1")).join("") }

pub fn finish_by_hints(tab: BrowserTab) {
  while tab.count(css(".sunlight")) == 0 { tab.press("?") }
  wait(3s)
}

// The loose pane with this mark, such as "B11".
pub fn loose(mark: Str) -> Text { css(".loose[aria-label='{helpers.pane(mark).label()}']") }

pub fn tap_panes(tab: BrowserTab, marks: Str) {
  for mark in marks.words() { tab.click(loose(mark)) }
}

// The cell where the pane with this mark lies, such as "2,0".
pub fn place(tab: BrowserTab, mark: Str) -> Text? {
  pane = css(".pane[aria-label='{helpers.pane(mark).label()}']")
  if tab.count(pane) == 0 { none } else { tab.attribute(pane, "data-cell") }
}

// The cells of several panes, such as "0,0 1,0 loose".
pub fn places(tab: BrowserTab, marks: Str) -> Text {
  marks.words().list().map(mark => place(tab, mark) else "loose").join(" ")
}

// The middle of a cell, from the table's corner. It's measured from the grid that's drawn.
pub fn middle_of(tab: BrowserTab, x: Int, y: Int) -> (F64, F64) {
  wait(500ms)
  (table, zero) = (tab.bounding_box(css("#table")), tab.bounding_box(css(".origin")))
  (zero.x - table.x + (F64(x) + 0.5) * zero.width, zero.y - table.y + (F64(y) + 0.5) * zero.height)
}

pub fn point_at_cell(tab: BrowserTab, x: Int, y: Int) {
  (left, top) = middle_of(tab, x, y)
  tab.point_at(css("#table"), left, top)
}

pub fn click_cell(tab: BrowserTab, x: Int, y: Int) {
  point_at_cell(tab, x, y)
  tab.pointer_down()
  tab.pointer_up()
}

// Presses on one cell and moves to another, without letting go.
pub fn carry(tab: BrowserTab, from: (Int, Int), to: (Int, Int)) {
  point_at_cell(tab, from.0, from.1)
  tab.pointer_down()
  point_at_cell(tab, to.0, to.1)
}

pub fn drag(tab: BrowserTab, from: (Int, Int), to: (Int, Int)) {
  carry(tab, from, to)
  tab.pointer_up()
}

pub fn press_keys(tab: BrowserTab, keys: Str) {
  for key in keys.words() { tab.press(key) }
}
