import test_tabs { css, open_tab, wait }
import ./player { choose_window, open_orchard, open_window, place, press_keys, tap_panes }

with test_tabs

test "the table is as it was after a reload, even if the last step was Undo" {
  tab = open_orchard()
  tap_panes(tab, "B11 E2 E32")
  tab.click("Undo")
  tab.reload()
  expect [place(tab, "B11"), place(tab, "E2"), place(tab, "E32")] == ["0,0", "1,0", none]
}

test "hints stay counted through Undo, Clear and a reload" {
  tab = open_window(:pets)
  for button in ["Hint", "Undo", "Hint", "Clear"] { tab.click(button) }
  tab.reload()
  press_keys(tab, "p o n y left left left up space d o g")
  expect tab.texts(css(".account")) == ["6 panes, set with 2 hints."]
}

test "two tabs work on one table, and neither can undo the other's work" {
  first = open_orchard()
  second = open_tab("/")
  tap_panes(first, "B11 E2")
  wait(1s)
  tap_panes(second, "P1")
  wait(1s)
  expect first.count(css(".pane")) == 3 and second.count(css(".pane")) == 3
  expect first.is_disabled("Undo")
}

test "a hint that another tab took and undid is counted, though this tab slept through both" {
  tab = open_orchard()
  tab.store(:local, "chapel", `{"records":{"orchard":{"original":"..P/BEE/U.A/D.R","hints":1}}}`)
  wait(1s)
  press_keys(tab, "b e e left up space p e a r left left up up up b u d")
  expect tab.texts(css(".account")) == ["8 panes, set with 1 hint."]
}

test "a step in a tab that slept is kept, unless another tab has changed that table" {
  set_time_limit(120s)
  tab = open_orchard()
  tab.store(:local, "chapel", `{"records":{"pets":{"hints":1}}}`, is_heard: false)
  press_keys(tab, "b")
  expect place(tab, "B11") == "0,0" and tab.is_enabled("Undo")

  moved = `{"original":"..P/BEE/U.A/D.R","laid":[{"pane":0,"x":3,"y":1}]}`
  tab.store(:local, "chapel", `{"records":{"orchard":` + moved + "}}", is_heard: false)
  press_keys(tab, each("e", "ctrl+z"))
  for _ in 0..2 {
    expect tab.count(css(".pane")) == 1 and place(tab, "P1") == "3,1"
    tab.reload()
  }
}

test "saved text that can't be read gives a fresh table" {
  tab = open_orchard()
  tab.store(:local, "chapel", each("not JSON", `{"records":{"orchard":{"original":"XYZ"}}}`))
  tab.reload()
  expect tab.count(css(".loose")) == 8
}

test "play goes on when nothing can be saved" {
  tab = open_orchard()
  tab.set_storage_full(true)
  press_keys(tab, "b e e")
  wait(1s)
  expect tab.texts(css(".tally li")) == ["BEE"]
}

test "with no room to save, a window still keeps its table until the page is closed" {
  tab = open_orchard()
  tab.set_storage_full(true)
  press_keys(tab, "b e")
  for title in ["Pets", "The Orchard"] { choose_window(tab, title) }
  expect place(tab, "E2") == "1,0"
}
