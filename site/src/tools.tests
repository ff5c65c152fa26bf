import test_tabs { BoundingBox, BrowserTab, css }
import ./player { click_cell, open_orchard, open_saved, open_window, place, press_keys, tap_panes }
import ./rules/designer { design }
import ./rules/helpers { mark_of }

with test_tabs

test "the tally counts the words made and the panes left" {
  tab = open_orchard()
  expect tab.texts(css(".tally span")) == ["0 of 3 words", "8 panes loose"]
  tap_panes(tab, "B11 E2 E32")
  click_cell(tab, 0, 1)
  tap_panes(tab, "U2 D3")
  expect tab.texts(css(".remark")) == ["BUD is a word."]
  click_cell(tab, 2, -1)
  tap_panes(tab, "P1 R4")
  expect tab.texts(css(".tally span")) == ["2 of 3 words", "1 pane loose"]
  expect tab.texts(css(".tally li")) == ["BEE", "BUD"]
}

test "with no pane at the cursor, the remark says what to tap" {
  tab = open_window(:pets)
  expect tab.texts(css(".remark")) == ["Tap a pane marked 1 to begin a word."]
  press_keys(tab, "p down down")
  expect tab.texts(css(".remark")) == ["Tap a loose pane to lay it in the blue square."]
}

test "a run that's laid the wrong way is flagged, and Turn mends it" {
  tab = open_orchard()
  tap_panes(tab, "P1 E32 A3 R4")
  expect tab.is_visible("By its crossing's numbers, PEAR runs down. Turn it.")
  expect tab.count(css(".clash")) == 2
  tab.click("Turn")
  expect tab.is_visible("PEAR is a word.") and tab.count(css(".clash")) == 0
  expect tab.texts(css(".chalk")) == ["1", "2"]
}

test "Turn takes a word clear of another that it would run into, and then acts on it again" {
  tab = open_window(:harbor)
  press_keys(tab, "s h i p enter d o c k")
  tab.click("Turn")
  expect tab.texts(css(".remark")) == ["DOCK is a word."]
  expect tab.texts(css(".tally span"))[0] == "2 of 6 words"
  expect tab.count(css(".lead")) == 6 and tab.count(css(".clash")) == 0
  tab.click("Turn")
  expect tab.texts(css(".remark")) == ["By its crossing's numbers, DOCK runs down. Turn it."]
  for x, letter in ["S", "H", "I", "P"] {
    expect tab.has_text(css(".pane[data-cell='{x},0']"), letter)
  }
}

test "Put back and Clear can be undone and redone, and moving the cursor isn't a step" {
  tab = open_orchard()
  expect ["Turn", "Put back", "Clear", "Undo", "Redo"].all(button => tab.is_disabled(button))
  tap_panes(tab, "B11 E2 E32")
  tab.click("Put back")
  tab.click("Clear")
  click_cell(tab, 2, 2)
  tab.click("Undo")
  expect place(tab, "E2") == "1,0" and place(tab, "E32") is none
  tab.click("Undo")
  expect place(tab, "E32") == "2,0"
  tab.click("Redo")
  expect place(tab, "E32") is none
}

test "a hint builds on the player's run, says what it did, and can be undone" {
  tab = open_orchard()
  tap_panes(tab, "B11 E2 D3")
  tab.click("Hint")
  expect [place(tab, "B11"), place(tab, "E2"), place(tab, "E32")] == ["0,0", "1,0", "2,0"]
  expect tab.texts(css(".remark")) == ["The old window had E here. 1 pane went back."]
  expect tab.attribute(css(".hint-glow"), "x") == "120"
  tab.click("Undo")
  expect place(tab, "D3") == "2,0" and tab.count(css(".hint-glow")) == 0
}

test "a hint exchanges a right word's pane and keeps the word, and one Undo takes that back" {
  tab = open_orchard()
  press_keys(tab, "p e a r")
  tab.click("Hint")
  expect ["P1", "E32", "A3", "R4"].map(mark => place(tab, mark)) == ["0,0", "0,1", "0,2", "0,3"]
  expect tab.texts(css(".tally li")) == ["PEAR"]
  expect tab.count(css(".clash")) == 0 and tab.count(css(".pane")) == 4
  expect tab.texts(css(".remark"))
    == ["The old window had another E here. Your panes are turned and exchanged."]
  tab.click("Undo")
  expect ["P1", "E2", "A3", "R4"].map(mark => place(tab, mark)) == ["0,0", "1,0", "2,0", "3,0"]
  expect place(tab, "E32") is none
}

test "a hint that only exchanges a pane says so" {
  tab = open_orchard()
  press_keys(tab, "space p e a r ?")
  expect tab.texts(css(".remark"))
    == ["The old window had another E here. Your panes are exchanged to match."]
}

// Whether all of the remark's text is between the table and the buttons.
fn shows_whole_remark(tab: BrowserTab) -> Bool {
  text = tab.bounding_box(css(".remark span"))
  (frame, buttons) = (tab.bounding_box(css(".frame")), tab.bounding_box(css(".buttons")))
  frame.y + frame.height <= text.y
    and text.y + text.height <= buttons.y
    and frame.x <= text.x
    and text.x + text.width <= frame.x + frame.width
}

test "on a small phone, a remark of three lines is clear of the buttons" {
  tab = open_orchard()
  tab.resize(320, 568)
  press_keys(tab, "p e a r enter b e e")
  tab.click("Hint")
  expect tab.bounding_box(css(".remark span")).height > 45.0
  expect shows_whole_remark(tab)
}

// Each side of every width at which the layout changes, upright and on its side.
const screens: List<(Int, Int)> = [
  320, 360, 401, 460, 568, 569, 700, 800, 1000, 1001, 1280, 1400, 1440, 1920,
].flat_map(width => [(width, 568), (width, 1100)])

test "a hint's longest remark is whole on every screen, and doesn't resize the table" {
  set_time_limit(120s)
  tab = open_saved(design(:orchard, 0), ["B11 E32 . . P1 E2 A3 R4", "", ". . D3"])
  click_cell(tab, 0, 0)
  var frames = List<BoundingBox>()
  for (width, height) in screens {
    tab.resize(width, height)
    frames.push(tab.bounding_box(css(".frame")))
  }

  tab.click("Hint")
  expect tab.texts(css(".remark")) == [
    "Two of your runs met here in the old window. Your panes are turned and exchanged. 1 pane went back.",
  ]
  for k, (width, height) in screens {
    tab.resize(width, height)
    expect shows_whole_remark(tab) and tab.bounding_box(css(".frame")) == frames[k]
  }
}

test "a remark that spells out all of the largest window's panes is whole on every screen" {
  set_time_limit(120s)
  puzzle = design(:cathedral, 0)
  tab = open_saved(puzzle, [puzzle.original.panes.map(mark_of).join(" ")])
  expect tab.texts(css(".remark"))[0].words().list().any(word => word.size > 45)
  for (width, height) in screens {
    tab.resize(width, height)
    expect shows_whole_remark(tab)
  }
}
