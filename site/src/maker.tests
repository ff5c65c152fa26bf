import test_tabs { css, open_tab, wait }
import ./player {
  choose_window, finish_by_hints, make_window, open_orchard, own_bays, place, press_keys, title_of,
  try_to_make,
}

with test_tabs

test "a window that's made opens bare, is finished by hints, and isn't one of the twelve" {
  tab = open_orchard()
  make_window(tab, "Four o'clock", "tea, Cake CAKE\nscone")
  expect title_of(tab) == "Four o'clock" and tab.count(css("dialog")) == 0
  expect tab.texts(css(".tally span")) == ["0 of 3 words", "10 panes loose"]
  finish_by_hints(tab)
  expect tab.texts(css(".plaque h2")) == ["Four o'clock"]
  expect tab.texts(css(".plaque .words")) == ["CAKE, SCONE, TEA"]
  expect tab.texts(css(".choices button")) == ["Next: Pets"]
  tab.click("Chapel")
  expect tab.texts(css(".bay.lit > span")) == ["Four o'clock"]
  expect tab.texts(css(".count")) == ["0 of 12 windows restored"]
}

test "a refusal keeps what was typed, saves nothing, and lays no panes" {
  set_time_limit(120s)
  tab = open_orchard()
  press_keys(tab, "b e")
  tab.click("Chapel")
  tab.click("Make a window")
  for (title, words, refusal) in [
    ("   ", "cat ox", "Give it a title of 1 to 30 characters."),
    ("Try", "cat tomatoes ox dog", "Not built in: TOMATOES, OX."),
    ("Try", "cat CAT", "Use 2 to 10 words."),
    ("Try", "cat hat dog", "No place was found for DOG."),
    ("Try", "cat cup cow", "No place was found for COW."),
  ] {
    try_to_make(tab, title, words)
    expect tab.texts(css(".refusal")) == [refusal]
    expect tab.value("Title") == title and tab.value("Words") == words
  }

  press_keys(tab, "e ? backspace escape escape")
  expect tab.count(css(".pane")) == 2 and place(tab, "E2") == "1,0"
  expect own_bays(tab) == [] and tab.stored(:local, "collection") is none
}

test "a window can be made by keys alone, and then typed in" {
  tab = open_orchard()
  tab.press_in("Chapel", "enter")
  press_keys(tab, "tab enter x tab t e a , c a k e tab enter t e a")
  expect title_of(tab) == "x" and tab.count(css(".pane")) == 3
}

test "your windows are listed newest first, and one that's made again is resumed" {
  set_time_limit(120s)
  tab = open_orchard()
  press_keys(tab, "b e")
  make_window(tab, "Tea", "tea cake scone")
  press_keys(tab, "?")
  make_window(tab, "Tea", "tea cake")
  make_window(tab, "Supper", "tea cake scone")
  expect tab.count(css(".pane")) == 0
  make_window(tab, " Tea ", "SCONE,cake,tea")
  expect tab.count(css(".pane")) == 2
  expect own_bays(tab) == ["Supper: 3 words", "Tea: 2 words", "Tea: 2 panes laid"]
  choose_window(tab, "The Orchard")
  expect place(tab, "E2") == "1,0"
}

test "a window of your own is there after a reload, and two tabs share its table" {
  first = open_orchard()
  make_window(first, "Tea", "tea cake scone")
  press_keys(first, "?")
  first.reload()
  second = open_tab("/")
  expect title_of(first) == "Tea" and title_of(second) == "Tea"
  press_keys(second, "?")
  wait(1s)
  expect first.count(css(".pane")) == 3
  finish_by_hints(first)
  expect second.texts(css(".account")) == ["10 panes, set with 9 hints."]
}

test "with no room to save, a window can still be made and played" {
  tab = open_orchard()
  tab.set_storage_full(true)
  make_window(tab, "Tea", "tea cake scone")
  press_keys(tab, "?")
  wait(1s)
  expect own_bays(tab) == ["Tea: 2 panes laid"] and tab.count(css(".pane")) == 2
}

test "on a small phone, a window is made by touch, and all of the form is in sight" {
  set_time_limit(120s)
  tab = open_orchard()
  tab.resize(320, 568)
  tab.tap("Chapel")
  tab.tap("Make a window")
  try_to_make(tab, "Try", "{"x".repeat(60)} ox ax ex tomatoes planed\n\n\n\n\n\n\n\n\n\n\n\n")
  for box in tab.bounding_boxes(css("form > *")) {
    expect 0.0 <= box.x <= 320.0 - box.width and 0.0 <= box.y <= 568.0 - box.height
  }

  tab.type("Words", "tea cake")
  tab.tap("Make it")
  tab.tap("Copy link")
  wait(1s)
  expect title_of(tab) == "Try" and tab.is_visible("Link copied.")
}
