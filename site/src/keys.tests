import test_tabs { BrowserTab, css, wait }
import ./player { carry, loose, open_orchard, place, press_keys, tap_panes }

with test_tabs

test "words are typed across and down" {
  tab = open_orchard()
  press_keys(tab, "b e e left up space p e a r")
  expect tab.texts(css(".tally li")) == ["BEE", "PEAR"]
  expect place(tab, "R4") == "2,2"
}

test "a letter that doesn't suit is explained, and Enter starts a new word" {
  tab = open_orchard()
  press_keys(tab, "z")
  expect tab.is_visible("There's no loose Z.")
  press_keys(tab, "b e e p")
  expect tab.is_visible("No loose P is numbered 4. Enter starts a new word.")
  press_keys(tab, "enter p")
  expect place(tab, "P1") is not none
}

test "keys slide, turn, put back, undo and ask for a hint" {
  tab = open_orchard()
  press_keys(tab, "b u d shift+down shift+right")
  expect place(tab, "B11") == "1,1"
  press_keys(tab, "/")
  expect place(tab, "B11") == "3,-1"
  press_keys(tab, "backspace backspace ctrl+z")
  expect place(tab, "U2") == "3,0" and place(tab, "D3") is none
  press_keys(tab, "?")
  expect place(tab, "D3") == "3,1"
}

test "Enter presses a button that has the focus, but not once typing has begun" {
  tab = open_orchard()
  tab.press_in(loose("B11"), "enter")
  expect place(tab, "B11") == "0,0"
  tab.focus("Clear")
  press_keys(tab, "e enter")
  expect tab.count(css(".pane")) == 2
}

test "Escape calls off a drag, and so does a change to the table" {
  tab = open_orchard()
  tap_panes(tab, "B11 E2")
  carry(tab, (0, 0), (2, 2))
  tab.press(each("escape", "ctrl+z"))
  tab.pointer_up()
  expect place(tab, "B11") == "0,0" and tab.count(css(".carried")) == 0
}

test "a drag whose pane is typed away doesn't come back with Undo" {
  tab = open_orchard()
  tab.hover(loose("P1"))
  tab.pointer_down()
  tab.point_at(css("h1"), 5.0, 5.0)
  expect tab.count(css(".carried")) == 1
  tab.press("p")
  tab.pointer_up()
  tab.press("ctrl+z")
  expect tab.count(css(".carried")) == 0
}

test "a key that exchanges an earlier pane is still one step for Undo" {
  tab = open_orchard()
  tab.store(
    :local,
    "chapel",
    `{"records":{"orchard":{"original":"SALT../P..O.B/O..A.R/O..S.E/N..TEA/.....D"}}}`,
  )
  tab.reload()
  press_keys(tab, "t o a s t")
  expect [place(tab, "T41"), place(tab, "T15")] == ["0,0", "4,0"]
  press_keys(tab, "/")
  expect tab.texts(css(".tally li")) == ["TOAST"]
  press_keys(tab, "ctrl+z ctrl+z")
  expect [place(tab, "T41"), place(tab, "T15"), place(tab, "S4")] == [none, "0,0", "3,0"]
}

// How wide a square is on the screen, to the nearest pixel.
fn square_size(tab: BrowserTab) -> F64 {
  wait(1s)
  tab.bounding_box(css(".origin")).width.round()
}

test "after the cursor has strayed and come back, a key brings the glass up close again" {
  set_time_limit(120s)
  tab = open_orchard()
  tab.resize(390, 700)
  press_keys(tab, "b e e")
  close = square_size(tab)
  press_keys(tab, "right ".repeat(15) + "left ".repeat(15))
  expect square_size(tab) < close / 2.0
  tab.press("0")
  expect square_size(tab) == close
}

test "the keys zoom as far as a pinch does, either way, and keep the cursor in the frame" {
  set_time_limit(120s)
  (key, from, to) = each(("+", 40.0, 340.0), ("=", 40.0, 340.0), ("-", 340.0, 40.0))
  tab = open_orchard()
  tab.resize(390, 700)
  press_keys(tab, "b e e")
  whole = square_size(tab)
  tab.finger_down(css("#table"), 20.0, 400.0)
  tab.finger_down(css("#table"), from, 400.0, finger: 2)
  tab.finger_move(css("#table"), to, 400.0, finger: 2)
  tab.finger_up(finger: 2)
  tab.finger_up()
  limit = square_size(tab)
  tab.click("Show all")
  expect limit != whole and square_size(tab) == whole

  for _ in 0..10 { tab.press(key) }
  expect square_size(tab) == limit
  expect tab.bounding_box(css(".cursor")).overlaps(tab.bounding_box(css("#table")))
  tab.press("0")
  expect square_size(tab) == whole
}
