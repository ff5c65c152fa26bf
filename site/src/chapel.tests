import test_tabs { BrowserTab, css, open_tab, wait }
import ./player {
  choose_window, make_window, open_orchard, own_bays, place, press_keys, remove_window, title_of,
}

with test_tabs

test "each window keeps its own table, and Undo doesn't reach into another" {
  tab = open_orchard()
  press_keys(tab, "b e")
  choose_window(tab, "Pets")
  expect tab.count(css(".loose")) == 6 and tab.is_disabled("Undo")
  choose_window(tab, "The Orchard")
  expect place(tab, "E2") == "1,0"
}

test "the chapel shows what's restored, what's begun and what's untouched" {
  tab = open_orchard()
  press_keys(tab, "b e")
  choose_window(tab, "Pets")
  press_keys(tab, "p o n y left left left up space d o g")
  wait(3s)
  tab.click("Another on this subject")
  tab.click("Chapel")
  expect tab.texts(css(".count")) == ["1 of 12 windows restored"]
  expect tab.texts(css(".bay"))[1..3] == ["The Orchard 2 panes laid", "Weather 4 words"]
  expect tab.texts(css(".bay.lit small")) == ["Restored"]
  expect tab.texts(css(".bay.lit .letter")) == ["D", "P", "G", "N", "Y", "O"]
  expect tab.attribute(css(".bay.lit [data-letter=G]"), "transform") == "translate(60 120)"
}

test "keys don't reach the table while the chapel is open" {
  tab = open_orchard()
  tab.click("Chapel")
  press_keys(tab, "b escape")
  expect tab.count(css(".pane")) == 0 and tab.count(css(".bay")) == 0
}

test "Clear can still be undone after choosing the open window in the chapel" {
  tab = open_orchard()
  press_keys(tab, "b e e")
  tab.click("Clear")
  choose_window(tab, "The Orchard")
  press_keys(tab, "ctrl+z")
  expect tab.texts(css(".tally li")) == ["BEE"]
}

// The table, the cursor, the remark, and whether there's anything to undo or redo.
fn work_in_hand(tab: BrowserTab) -> List<Text?> {
  [
    place(tab, "P1"),
    tab.attribute(css(".cursor"), "data-cell"),
    tab.attribute(css(".cursor"), "data-axis"),
    tab.texts(css(".remark")).join(""),
    "{tab.is_disabled("Undo")} {tab.is_disabled("Redo")}",
  ]
}

test "nothing in the masthead disturbs the work in hand, short of going to another window" {
  set_time_limit(120s)
  tab = open_orchard()
  press_keys(tab, "space p e a ctrl+z z")
  before = work_in_hand(tab)
  detours: List<List<Text>> = [
    ["Sound"],
    ["How to play", "Close"],
    ["How to play", "To the light table"],
    ["Chapel", "Close"],
    ["Chapel", css(".bay[aria-current=true]")],
  ]

  for detour in detours {
    for target in detour { tab.click(target) }
    expect work_in_hand(tab) == before
  }
}

test "Remove asks first, and takes only that window and its work" {
  set_time_limit(120s)
  tab = open_orchard()
  for title in ["Tea", "Supper"] {
    make_window(tab, title, "tea cake scone")
    press_keys(tab, "?")
  }

  tab.click("Chapel")
  remove_window(tab, "Tea", answer: "Keep it")
  expect tab.count(css(".yours .bay")) == 2
  remove_window(tab, "Tea")
  press_keys(tab, "? escape")
  expect title_of(tab) == "Supper" and tab.is_enabled("Undo")
  expect own_bays(tab) == ["Supper: 2 panes laid"]
  make_window(tab, "Tea", "tea cake scone")
  expect own_bays(tab) == ["Tea: 3 words", "Supper: 2 panes laid"]
}

test "a tab that slept through a removal goes to Pets, and doesn't bring the window back" {
  tab = open_orchard()
  make_window(tab, "Tea", "tea cake scone")
  tab.store(:local, "collection", `{"records":{}}`, is_heard: false)
  if each(true, false) { tab.reload() } else { press_keys(tab, "?") }
  wait(1s)
  expect title_of(tab) == "Pets" and tab.count(css(".pane")) == 0
  tab.reload()
  expect title_of(tab) == "Pets" and own_bays(tab) == []
}

test "tabs that make, play and remove different windows keep one another's work" {
  set_time_limit(120s)
  (first, second, third) = (open_orchard(), open_tab("/"), open_tab("/"))
  make_window(first, "Tea", "tea cake scone")
  make_window(second, "Supper", "soup toast")
  make_window(third, "Pond", "duck reed")
  third.click("Chapel")
  third.click("Remove Pond")
  press_keys(first, "?")
  press_keys(second, "? ?")
  third.click(css(".confirm-buttons button", text: "Remove"))
  press_keys(first, "? ?")
  for tab in [first, second, third] { tab.reload() }
  expect [first, second, third].map(title_of) == ["Tea", "Supper", "Pets"]
  expect own_bays(third) == ["Supper: 3 panes laid", "Tea: 4 panes laid"]
}
