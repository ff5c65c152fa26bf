import test_tabs { BrowserTab, css, wait }
import ./player { choose_window, open_orchard, place, press_keys }

with test_tabs

test "each window keeps its own table, and Undo doesn't reach into another" {
  tab = open_orchard()
  press_keys(tab, "b e")
  choose_window(tab, "Pets")
  expect tab.count(css(".loose")) == 6 and tab.is_disabled("Undo")
  choose_window(tab, "The Orchard")
  expect place(tab, "E2") == "1,0"
}

test "the chapel shows what's restored, what's begun and what's untouched" {
  tab = open_orchard()
  press_keys(tab, "b e")
  choose_window(tab, "Pets")
  press_keys(tab, "p o n y left left left up space d o g")
  wait(3s)
  tab.click("Another on this subject")
  tab.click("Chapel")
  expect tab.texts(css(".count")) == ["1 of 12 windows restored"]
  expect tab.texts(css(".bay"))[1..3] == ["The Orchard 2 panes laid", "Weather 4 words"]
  expect tab.texts(css(".bay.lit small")) == ["Restored"]
  expect tab.texts(css(".bay.lit .letter")) == ["D", "P", "G", "N", "Y", "O"]
  expect tab.attribute(css(".bay.lit [data-letter=G]"), "transform") == "translate(60 120)"
}

test "keys don't reach the table while the chapel is open" {
  tab = open_orchard()
  tab.click("Chapel")
  press_keys(tab, "b escape")
  expect tab.count(css(".pane")) == 0 and tab.count(css(".bay")) == 0
}

test "Clear can still be undone after choosing the open window in the chapel" {
  tab = open_orchard()
  press_keys(tab, "b e e")
  tab.click("Clear")
  choose_window(tab, "The Orchard")
  press_keys(tab, "ctrl+z")
  expect tab.texts(css(".tally li")) == ["BEE"]
}

// The table, the cursor, the remark, and whether there's anything to undo or redo.
fn work_in_hand(tab: BrowserTab) -> List<Text?> {
  [
    place(tab, "P1"),
    tab.attribute(css(".cursor"), "data-cell"),
    tab.attribute(css(".cursor"), "data-axis"),
    tab.texts(css(".remark")).join(""),
    "{tab.is_disabled("Undo")} {tab.is_disabled("Redo")}",
  ]
}

test "nothing in the masthead disturbs the work in hand, short of going to another window" {
  set_time_limit(120s)
  tab = open_orchard()
  press_keys(tab, "space p e a ctrl+z z")
  before = work_in_hand(tab)
  detours: List<List<Text>> = [
    ["Sound"],
    ["How to play", "Close"],
    ["How to play", "To the light table"],
    ["Chapel", "Close"],
    ["Chapel", css(".bay[aria-current=true]")],
  ]

  for detour in detours {
    for target in detour { tab.click(target) }
    expect work_in_hand(tab) == before
  }
}
