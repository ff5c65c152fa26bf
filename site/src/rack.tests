import test_tabs { BrowserTab, css, open_blank_tab, wait }
import ./player {
  choose_window, finish_by_hints, loose, make_window, middle_of, open_saved, open_window, place,
  press_keys,
}
import ./rules/designer { design }
import ./rules/helpers { longest_words, puzzle_of, rows_of }
import ./rules/puzzle { Puzzle }
import ./rules/themes { Theme }

with test_tabs

// How many slots are wholly inside the rack's box.
fn slots_in_sight(tab: BrowserTab) -> Int {
  rack = tab.bounding_box(css("#rack"))
  tab.bounding_boxes(css(".slot")).count(slot => {
    rack.x <= slot.x <= rack.x + rack.width - slot.width
      and rack.y <= slot.y <= rack.y + rack.height - slot.height
  })
}

test "in a small window, all of The Cathedral's panes are in sight" {
  tab = open_window(:cathedral)
  tab.resize(900, 600)
  expect slots_in_sight(tab) == 45
}

// The Cathedral's ten longest words, with the fewest crossings. No edition can have more panes.
const largest_window = "...C/...A...L/...N..SAINT/WINDOW.N/...L...T/.STEEPLE/.....I.R/CHAPEL.N/.....L/..M..A/PRAYER/..S/CLOISTER/..N"

test "each subject's fullest rack is in sight in a small window, even above a full list of words" {
  set_time_limit(240s)
  var puzzles: List<Puzzle> = [puzzle_of(largest_window)]
  puzzles.push(design(:kitchen, 0))  // This has as many shelves as are ever kept apart.
  for theme in Theme.all {
    editions = List.filled_by(12, edition => design(theme, edition))
    puzzles.push(editions.max_by(it => it.original.panes.size) else panic("there are editions"))
  }

  for puzzle in puzzles {
    var table = copy puzzle.original
    table.lift(puzzle.original.laid.key_at(0))
    tab = open_saved(puzzle, rows_of(table))
    for (width, height) in [(900, 600), (1024, 768)] {
      tab.resize(width, height)
      expect slots_in_sight(tab) == table.panes.size
    }

    tab.close()
  }
}

test "the most panes there can be are in sight under the widest title, and leave room for a table" {
  set_time_limit(120s)
  tab = open_window(:pets)
  make_window(tab, "W".repeat(30), longest_words)
  expect tab.texts(css(".tally span")) == ["0 of 7 words", "58 panes loose"]
  press_keys(tab, "c r o w n")
  for (width, height) in [(900, 600), (1024, 768), (320, 568), (361, 568), (401, 568)] {
    tab.resize(width, height)
    expect slots_in_sight(tab) == 58 and tab.bounding_box(css("#table")).height > 100.0
    for box in tab.bounding_boxes(css("button, h1, .tally")) {
      expect box.x >= 0.0 and box.x + box.width <= F64(width) and box.y + box.height <= F64(height)
    }
  }
}

test "a 10 on a crossing is inside its pane and clear of the arrows, across or down" {
  set_time_limit(120s)
  tab = open_window(:pets)
  tab.resize(900, 600)
  make_window(tab, "Long", longest_words)
  for label in ["S 9 across 10 down", "S 10 across 8 down"] {
    pane = ".loose[aria-label='{label}']"
    (glass, ten) = (
      tab.bounding_boxes(css("{pane} .sheen"))[0],
      tab.bounding_boxes(css("{pane} .number", text: "10"))[0],
    )

    expect glass.x <= ten.x and ten.x + ten.width <= glass.x + glass.width
    expect not tab.bounding_boxes(css("{pane} .arrow")).any(arrow => arrow.overlaps(ten))
  }
}

fn signs(tab: BrowserTab) -> List<Text> {
  wait(500ms)
  tab.texts(css("#rack .more span"))
}

test "a rack that has to scroll says which way there's more, and no other does" {
  set_time_limit(120s)
  tab = open_window(:cathedral)
  for (width, height) in [(320, 568), (900, 600), (1280, 540), (1280, 1000), (568, 320)] {
    tab.resize(width, height)
    expect signs(tab).has("More below") == (slots_in_sight(tab) < 45)
  }

  tab.resize(1280, 540)
  expect signs(tab) == ["More below"]
  tab.scroll_by(css("#rack"), 0.0, 15.0)
  expect signs(tab) == ["More above", "More below"]
  tab.scroll_by(css("#rack"), 0.0, 1000.0)
  expect signs(tab) == ["More above"]
  choose_window(tab, "Pets")
  expect signs(tab) == []
}

test "the rack's signs don't stay on the finished window" {
  set_time_limit(120s)
  (width, height, scroll, sign) =
    each((1280, 600, 0.0, "More below"), (568, 320, 1000.0, "More above"))
  tab = open_window(:cathedral)
  tab.resize(width, height)
  tab.scroll_by(css("#rack"), 0.0, scroll)
  for _ in 0..35 { tab.press("?") }
  expect tab.is_visible(sign)
  finish_by_hints(tab)
  expect not tab.is_visible("More below") and not tab.is_visible("More above")
}

test "nothing of the rack shows on a finished window, on any screen, and it's back for the next" {
  set_time_limit(120s)
  puzzle = design(:cathedral, 0)
  tab = open_saved(puzzle, rows_of(puzzle.original))
  for (width, height) in [(1280, 800), (1280, 600), (568, 320), (320, 400), (390, 700)] {
    tab.resize(width, height)
    wait(3s)
    expect not tab.is_visible(css("#rack, #rack *"))
  }

  tab.click("Another on this subject")
  expect tab.is_visible(css("#rack .loose"))
}

fn open_on_phone(width: Int, height: Int) -> BrowserTab {
  tab = open_blank_tab()
  tab.add_touch_screen()
  tab.resize(width, height)
  tab.store(:local, "theme", `"cathedral"`)
  tab.visit("/")
  wait(500ms)
  tab
}

// Slides a finger from a point of the screen, which has to be on the rack.
fn swipe(tab: BrowserTab, from: (F64, F64), right: F64, down: F64) {
  rack = tab.bounding_box(css("#rack"))
  (x, y) = (from.0 - rack.x, from.1 - rack.y)
  tab.finger_down(css("#rack"), x, y)
  tab.finger_move(css("#rack"), x + right, y + down)
  tab.finger_up()
}

fn middle(box: test_tabs.BoundingBox) -> (F64, F64) {
  (box.x + box.width / 2.0, box.y + box.height / 2.0)
}

test "a swipe from a pane scrolls the rack, whose last panes can then be tapped or dragged" {
  set_time_limit(120s)
  tab = open_on_phone(568, 320)
  expect slots_in_sight(tab) < 45 - 2
  swipe(tab, middle(tab.bounding_boxes(css(".loose"))[20]), 0.0, -100.0)
  expect signs(tab) == ["More above"] and tab.count(css(".pane, .carried")) == 0
  tab.tap(loose("N71"))
  expect place(tab, "N71") == "0,0"

  (x, y) = middle_of(tab, 1, -2)
  (table, from) = (tab.bounding_box(css("#table")), middle(tab.bounding_boxes(loose("E55"))[0]))
  swipe(tab, from, table.x + x - from.0, table.y + y - from.1)
  expect place(tab, "E55") == "1,-2"
}

fn top_of_shelves(tab: BrowserTab) -> F64 { tab.bounding_box(css(".shelves")).y }

test "wherever a swipe starts on a rack that has more, it scrolls that way and lays nothing" {
  set_time_limit(240s)
  (width, height) = each((568, 320), (1280, 540), (320, 400))
  tab = open_on_phone(width, height)
  tab.tap(loose("A21"))
  rack = tab.bounding_box(css("#rack"))
  for column in 0..5 {
    for row in 0..3 {
      from = (
        rack.x + rack.width * (0.03 + 0.23 * F64(column)),
        rack.y + rack.height * (0.15 + 0.35 * F64(row)),
      )
      before = top_of_shelves(tab)
      swipe(tab, from, -8.0, -45.0)
      scrolled = top_of_shelves(tab)
      swipe(tab, from, 8.0, 45.0)
      expect scrolled < before and top_of_shelves(tab) > scrolled
      expect tab.count(css(".pane")) == 1 and tab.count(css(".carried")) == 0
    }
  }
}

test "where the rack shows all that it has, a finger drags a pane straight up to the table" {
  tab = open_on_phone(390, 700)
  (table, from) = (middle(tab.bounding_box(css("#table"))), middle(tab.bounding_box(loose("N71"))))
  swipe(tab, from, 0.0, table.1 - from.1)
  expect place(tab, "N71") is not none
}
