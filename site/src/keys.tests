import test_tabs { BrowserTab, css, wait }
import ./player {
  carry, click_cell, loose, open_orchard, open_saved, open_window, place, places, press_keys,
  tap_panes,
}
import ./rules/designer { design }
import ./rules/grid { Axis }
import ./rules/helpers { puzzle_of }
import ./rules/themes { Theme }

with test_tabs

test "words are typed across and down" {
  tab = open_orchard()
  press_keys(tab, "b e e left up space p e a r")
  expect tab.texts(css(".tally li")) == ["BEE", "PEAR"]
  expect place(tab, "R4") == "2,2"
}

test "a letter that doesn't suit is explained, and Enter starts a new word" {
  tab = open_orchard()
  press_keys(tab, "z")
  expect tab.is_visible("There's no loose Z.")
  press_keys(tab, "b e e p")
  expect tab.is_visible("No loose P is numbered 4. Enter starts a new word.")
  press_keys(tab, "enter p")
  expect place(tab, "P1") is not none
}

test "keys slide, turn, put back, undo and ask for a hint" {
  tab = open_orchard()
  press_keys(tab, "b u d shift+down shift+right")
  expect place(tab, "B11") == "1,1"
  press_keys(tab, "/")
  expect place(tab, "B11") == "3,-1"
  press_keys(tab, "backspace backspace ctrl+z")
  expect place(tab, "U2") == "3,0" and place(tab, "D3") is none
  press_keys(tab, "?")
  expect place(tab, "D3") == "3,1"
}

test "Enter presses a button that has the focus, but not once typing has begun" {
  tab = open_orchard()
  tab.press_in(loose("B11"), "enter")
  expect place(tab, "B11") == "0,0"
  tab.focus("Clear")
  press_keys(tab, "e enter")
  expect tab.count(css(".pane")) == 2
}

test "Escape calls off a drag, and so does a change to the table" {
  tab = open_orchard()
  tap_panes(tab, "B11 E2")
  carry(tab, (0, 0), (2, 2))
  tab.press(each("escape", "ctrl+z"))
  tab.pointer_up()
  expect place(tab, "B11") == "0,0" and tab.count(css(".carried")) == 0
}

test "a drag whose pane is typed away doesn't come back with Undo" {
  tab = open_orchard()
  tab.hover(loose("P1"))
  tab.pointer_down()
  tab.point_at(css("h1"), 5.0, 5.0)
  expect tab.count(css(".carried")) == 1
  tab.press("p")
  tab.pointer_up()
  tab.press("ctrl+z")
  expect tab.count(css(".carried")) == 0
}

test "a key that exchanges an earlier pane is still one step for Undo" {
  tab = open_saved(puzzle_of("SALT../P..O.B/O..A.R/O..S.E/N..TEA/.....D"), [])
  press_keys(tab, "t o a s t")
  expect [place(tab, "T41"), place(tab, "T15")] == ["0,0", "4,0"]
  press_keys(tab, "/")
  expect tab.texts(css(".tally li")) == ["TOAST"]
  press_keys(tab, "ctrl+z ctrl+z")
  expect [place(tab, "T41"), place(tab, "T15"), place(tab, "S4")] == [none, "0,0", "3,0"]
}

test "a key writes over another letter, whose pane is loose until Undo" {
  tab = open_window(:pets)
  press_keys(tab, "p o n left g")
  expect places(tab, "P1 O22 G3 N3") == "0,0 1,0 2,0 loose"
  expect tab.texts(css(".remark")) == ["POG isn't a built-in word yet."]
  tab.click("Undo")
  expect places(tab, "P1 O22 N3 G3") == "0,0 1,0 2,0 loose"
}

test "typing letters that are already there moves the cursor, and isn't a step for Undo" {
  tab = open_window(:pets)
  press_keys(tab, "p o n left left o n")
  expect place(tab, "N3") == "2,0" and tab.attribute(css(".cursor"), "data-cell") == "3,0"
  tab.click("Undo")
  expect places(tab, "P1 O22") == "0,0 1,0" and tab.count(css(".pane")) == 2
}

test "Redo lasts while the cursor moves, and ends when a key lays a pane" {
  tab = open_window(:pets)
  press_keys(tab, "p o n ctrl+z left right")
  expect tab.is_enabled("Redo")
  press_keys(tab, "g")
  expect places(tab, "P1 O22 G3") == "0,0 1,0 2,0" and tab.is_disabled("Redo")
}

// Takes the cursor to a cell, points it, and types a word, none of whose keys may be refused.
fn type_at(tab: BrowserTab, x: Int, y: Int, axis: Axis, word: Str) {
  click_cell(tab, x, y)
  if tab.attribute(css(".cursor"), "data-axis") != axis.name { tab.press("space") }
  for letter in word.chars {
    tab.press("{letter}")
    expect tab.attribute(css(".remark"), "data-tone") != "wrong"
  }
}

test "a word that's typed through another takes the plain pane that stood in for their crossing" {
  tab = open_orchard()
  type_at(tab, 0, 0, :down, "pear")
  type_at(tab, -2, 1, :across, "bee")
  expect places(tab, "B11 E2 E32 P1 A3 R4") == "-2,1 -1,1 0,1 0,0 0,2 0,3"
  expect tab.count(css(".clash")) == 0

  // The last E was already laid, so the second key was the last step, with its exchange.
  tab.press("ctrl+z")
  expect places(tab, "B11 E2 E32") == "-2,1 0,1 loose"
  tab.press("ctrl+shift+z")
  type_at(tab, -2, 1, :down, "bud")
  expect tab.texts(css(".account")) == ["8 panes, set without a hint."]
}

test "a word gets its panes from those that are already laid, and no key is refused" {
  set_time_limit(120s)
  tab = open_window(:kitchen)
  type_at(tab, 0, 0, :down, "ladle")
  type_at(tab, -2, 1, :across, "plate")
  type_at(tab, -1, 4, :across, "kettle")
  expect places(tab, "L1 A32 D3 L4 E25 E5") == "0,0 0,1 0,2 0,3 0,4 2,1"
  type_at(tab, 4, 0, :down, "butter")
  type_at(tab, 2, 4, :down, "tea")
  expect tab.texts(css(".plaque .words")) == ["BUTTER, KETTLE, LADLE, PLATE, TEA"]
}

test "a word's first letter gets its pane from the word that it's going to cross" {
  tab = open_saved(design(:pets, 4), [])
  type_at(tab, 0, 0, :down, "pony")
  type_at(tab, -2, 0, :across, "puppy")
  expect places(tab, "P1 U2 P31 P4 Y5") == "-2,0 -1,0 0,0 1,0 2,0"
  expect tab.texts(css(".plaque .words")) == ["PONY, PUPPY"]
}

test "a word that's typed after Enter keeps clear of the last, though it turns out to run down" {
  (theme, keys, first, second) = each(
    (Theme.garden, "s o i l enter d a i s y", "SOIL", "DAISY"),
    (Theme.sky, "s t a r enter n e b u l a", "STAR", "NEBULA"),
  )

  tab = open_window(theme)
  press_keys(tab, keys)
  expect tab.texts(css(".tally li")) == [second, first]
  expect tab.count(css(".pane")) == first.size + second.size
  expect tab.count(css(".lead, .clash")) == first.size - 1 + second.size - 1
}

test "a word that's tapped after Enter keeps clear of the last, though it turns out to run down" {
  tab = open_window(:garden)
  tap_panes(tab, "F1 O2 W3 L41")
  tab.press("enter")
  expect tab.attribute(css(".cursor"), "data-cell") != "4,0"
  tap_panes(tab, "D41 R2 A3 S4 Y45")
  expect tab.texts(css(".tally li")) == ["FOWL"]
  expect tab.count(css(".pane")) == 9 and tab.count(css(".lead, .clash")) == 7
}

// How wide a square is on the screen, to the nearest pixel.
fn square_size(tab: BrowserTab) -> F64 {
  wait(1s)
  tab.bounding_box(css(".origin")).width.round()
}

test "after the cursor has strayed and come back, a key brings the glass up close again" {
  set_time_limit(120s)
  tab = open_orchard()
  tab.resize(390, 700)
  press_keys(tab, "b e e")
  close = square_size(tab)
  press_keys(tab, "right ".repeat(15) + "left ".repeat(15))
  expect square_size(tab) < close / 2.0
  tab.press("0")
  expect square_size(tab) == close
}

test "the keys zoom as far as a pinch does, either way, and keep the cursor in the frame" {
  set_time_limit(120s)
  (key, from, to) = each(("+", 40.0, 340.0), ("=", 40.0, 340.0), ("-", 340.0, 40.0))
  tab = open_orchard()
  tab.resize(390, 700)
  press_keys(tab, "b e e")
  whole = square_size(tab)
  tab.finger_down(css("#table"), 20.0, 400.0)
  tab.finger_down(css("#table"), from, 400.0, finger: 2)
  tab.finger_move(css("#table"), to, 400.0, finger: 2)
  tab.finger_up(finger: 2)
  tab.finger_up()
  limit = square_size(tab)
  tab.click("Show all")
  expect limit != whole and square_size(tab) == whole

  for _ in 0..10 { tab.press(key) }
  expect square_size(tab) == limit
  expect tab.bounding_box(css(".cursor")).overlaps(tab.bounding_box(css("#table")))
  tab.press("0")
  expect square_size(tab) == whole
}
