import test_tabs { BrowserTab, css, wait }
import ./player { carry, open_orchard, open_saved_table, press_keys, tap_panes }
import ./rules/grid { Cell, origin }
import ./rules/helpers { orchard, puzzle_of }

with test_tabs

test "the rack shelves each pane by its number, and shows a crossing's across number first" {
  tab = open_orchard()
  expect tab.texts(css(".shelf"))
    == ["1st P 1", "2nd E 2 U 2", "3rd A 3 D 3", "4th R 4", "Crossings B 1 1 E 3 2"]
}

test "a word's lead goes round it, whichever way it runs" {
  tab = open_orchard()
  press_keys(tab, each("b e e", "space b u d"))
  is_down = tab.texts(css(".tally li")) == ["BUD"]
  lead = ["x", "y", "width", "height"].map(name => tab.attribute(css(".word-lead"), name) else "")
  expect lead == if is_down { ["0", "0", "60", "180"] } else { ["0", "0", "180", "60"] }
}

test "a clash is marked between the two panes that disagree" {
  tab = open_orchard()
  press_keys(tab, each("", "space"))
  tap_panes(tab, "P1 R4")
  wait(500ms)
  clash = tab.bounding_box(css(".clash"))
  expect tab.bounding_boxes(css(".pane")).all(pane => pane.overlaps(clash))
}

test "a piece in the air leaves no leads or chalk behind" {
  tab = open_orchard()
  press_keys(tab, "b e e")
  expect tab.count(css(".lead")) == 2 and tab.count(css(".chalk")) == 4
  carry(tab, (0, 0), (-2, 2))
  expect tab.count(css(".lead, .word-lead, .chalk")) == 0
}

fn shows_cursor(tab: BrowserTab) -> Bool {
  wait(1s)
  tab.bounding_box(css(".cursor")).overlaps(tab.bounding_box(css("#table")))
}

test "the camera follows the cursor, even after the player has panned" {
  tab = open_orchard()
  if each(false, true) { tab.scroll_by(css("#table"), 0.0, 40.0) }
  for _ in 0..15 { tab.press("down") }
  expect shows_cursor(tab)
}

test "the cursor stays in sight when it's too far from the glass for both to be shown" {
  set_time_limit(120s)
  tab = open_orchard()
  tab.resize(390, 700)
  press_keys(tab, "b e e")
  for _ in 0..70 { tab.press("right") }
  expect shows_cursor(tab)
}

test "however far apart the glass lies, only the player's own panning hides the cursor" {
  set_time_limit(120s)
  (x, y) = each((12, 12), (-300, 0), (0, 300))
  puzzle = puzzle_of(orchard)
  var table = puzzle.bare_table()
  table.lay(0, origin)
  table.lay(1, Cell { x, y })
  tab = open_saved_table(puzzle, table)
  expect shows_cursor(tab)
  tab.resize(390, 700)
  expect shows_cursor(tab)
  for key in ["left", "b", "?", "ctrl+z"] {
    tab.press(key)
    expect shows_cursor(tab)
  }

  tab.scroll_by(css("#table"), 0.0, 2000.0)
  expect not shows_cursor(tab)
  tab.click("Show all")
  expect shows_cursor(tab)
}
