import test_tabs { BrowserTab, css, open_blank_tab, open_tab, wait }
import ./player {
  choose_window, finish_by_hints, make_window, open_orchard, own_bays, place, press_keys,
  rename_window, title_of,
}

with test_tabs

// Only the chapel is open, and not the form.
fn shows_just_chapel(tab: BrowserTab) -> Bool { tab.texts(css("dialog h2")) == ["The chapel"] }

test "a renamed window keeps its panes, its hints and its light" {
  set_time_limit(120s)
  tab = open_orchard()
  make_window(tab, "Tae", "tea cake scone")
  press_keys(tab, "? ?")
  tab.click("Chapel")
  tab.click("Rename Tae")
  expect tab.value("Title") == "Tae"
  tab.type("Title", "  Tea for Zoë  ")
  tab.click("Rename it")
  expect shows_just_chapel(tab) and title_of(tab) == "Tea for Zoë"
  expect tab.texts(css(".yours .bay[aria-current=true]")) == ["Tea for Zoë 3 panes laid"]
  tab.reload()
  finish_by_hints(tab)
  expect tab.texts(css(".plaque h2")) == ["Tea for Zoë"]
  expect tab.texts(css(".account")) == ["10 panes, set with 9 hints."]

  marked_up = "<i>Tea</i> & 100%"
  tab.click("Chapel")
  rename_window(tab, "Tea for Zoë", marked_up)
  expect tab.texts(css(".bay.lit > span")) == [marked_up]
  expect tab.texts(css(".plaque h2")) == [marked_up]
  expect tab.texts(css(".count")) == ["0 of 12 windows restored"]
}

test "a bay keeps its place, the player stays put, and two windows may share a title" {
  set_time_limit(120s)
  tab = open_orchard()
  make_window(tab, "One", "cat cow")
  make_window(tab, "Two", "tea cake scone")
  make_window(tab, "Three", "dog pony")
  choose_window(tab, "The Orchard")
  press_keys(tab, "p e a r")
  tab.click("Chapel")
  expect tab.count(css("button", text: "Rename")) == 3
  rename_window(tab, "Two", "Middle")
  tab.click("Close")
  for _ in 0..2 {
    expect own_bays(tab) == ["Three: 2 words", "Middle: 3 words", "One: 2 words"]
    expect title_of(tab) == "The Orchard" and tab.texts(css(".tally li")) == ["PEAR"]
    tab.reload()
  }

  tab.click("Chapel")
  rename_window(tab, "One", "Three")
  expect tab.texts(css(".yours .bay > span")) == ["Three", "Middle", "Three"]
  tab.click(css(".yours li:last-child .bay"))
  expect tab.texts(css(".loose .letter")).sorted() == ["A", "C", "O", "T", "W"]
}

test "a rename that's refused or given up changes nothing, and typing in it lays no panes" {
  set_time_limit(120s)
  tab = open_orchard()
  for title in ["Supper", "Tea"] {
    make_window(tab, title, "tea cake scone")
    press_keys(tab, "s c")
  }

  saved = tab.stored(:local, "collection")
  tab.click("Chapel")
  tab.click("Rename Tea")
  for (title, refusal) in [
    ("   ", "Give it a title of 1 to 30 characters."),
    (" Supper", "Another of your windows has that title and the same panes."),
    ("x".repeat(31), "Give it a title of 1 to 30 characters."),
  ] {
    tab.type("Title", title)
    tab.click("Rename it")
    expect tab.texts(css(".refusal")) == [refusal] and tab.value("Title") == title
  }

  press_keys(tab, "o ? backspace backspace escape")
  expect shows_just_chapel(tab)
  tab.click("Rename Tea")
  expect tab.value("Title") == "Tea" and tab.texts(css(".refusal")) == [""]
  tab.type("Title", "Lunch")
  tab.click(css("[aria-label=Rename] [aria-label=Close]"))
  expect shows_just_chapel(tab)
  rename_window(tab, "Tea", " Tea ")
  expect shows_just_chapel(tab) and tab.stored(:local, "collection") == saved
  expect title_of(tab) == "Tea" and tab.count(css(".pane")) == 2
}

test "a window can be renamed by keys alone, and its Undo still works" {
  set_time_limit(120s)
  tab = open_orchard()
  make_window(tab, "Tae", "tea cake scone")
  press_keys(tab, "s c")
  tab.press_in("Chapel", "enter")
  tab.focus(css(".yours .bay"))
  press_keys(tab, "tab enter o n e enter")
  expect title_of(tab) == "one" and tab.is_focused("Rename one") and tab.count(css(".pane")) == 2
  press_keys(tab, "escape ctrl+z")
  expect own_bays(tab) == ["one: 1 pane laid"]
}

test "on a small phone, the widest title leaves Rename beside Remove, and both can be tapped" {
  set_time_limit(120s)
  widest = "W".repeat(30)
  tab = open_blank_tab()
  tab.add_touch_screen()
  tab.visit("/")
  tab.resize(320, 568)
  tab.tap("To the light table")
  make_window(tab, "Tea", "tea cake scone")
  tab.tap("Chapel")
  tab.tap("Rename Tea")
  tab.type("Title", widest)
  for box in tab.bounding_boxes(css("form > *")) {
    expect 0.0 <= box.x <= 320.0 - box.width and 0.0 <= box.y <= 568.0 - box.height
  }

  tab.tap("Rename it")
  (rename, remove) = (tab.bounding_box("Rename {widest}"), tab.bounding_box("Remove {widest}"))
  expect rename.y == remove.y and not rename.overlaps(remove)
  expect rename.x >= 0.0 and remove.x + remove.width <= 320.0
  tab.tap("Rename {widest}")
  expect tab.value("Title") == widest
  tab.tap("Rename it")
  tab.tap("Remove {widest}")
  expect tab.is_visible("Your work on it goes too.")
}

test "another tab that has the window open stays in it, with its Undo, and after a reload" {
  set_time_limit(120s)
  first = open_orchard()
  make_window(first, "Tae", "tea cake scone")
  second = open_tab("/")
  press_keys(second, "s")
  first.click("Chapel")
  rename_window(first, "Tae", "Tea")
  wait(1s)
  expect [first, second].all(tab => title_of(tab) == "Tea" and tab.count(css(".pane")) == 1)
  second.click("Undo")
  wait(1s)
  expect [first, second].all(tab => tab.count(css(".pane")) == 0)
  for tab in [first, second] {
    tab.reload()
    expect title_of(tab) == "Tea" and own_bays(tab) == ["Tea: 3 words"]
  }

  expect title_of(open_tab("/")) == "Tea"
}

test "a tab that slept through a rename follows its window, though another has the old title" {
  set_time_limit(120s)
  elsewhere = open_tab("/", browser: "elsewhere")
  elsewhere.click("To the light table")
  tab = open_orchard()
  for either in [tab, elsewhere] { make_window(either, "Tae", "tea cake scone") }
  elsewhere.click("Chapel")
  rename_window(elsewhere, "Tae", "Tea")
  elsewhere.click("Close")
  make_window(elsewhere, "Tae", "tea cake scone")
  saved = elsewhere.stored(:local, "collection") else panic("nothing was saved")
  tab.store(:local, "collection", saved, is_heard: false)
  if each(true, false) { tab.reload() }
  press_keys(tab, "?")
  wait(1s)
  expect title_of(tab) == "Tea" and tab.is_enabled("Undo")
  expect own_bays(tab) == ["Tae: 3 words", "Tea: 2 panes laid"]
}

test "a form or a question that's open keeps to its window while other tabs change it" {
  set_time_limit(120s)
  (first, second, third) = (open_orchard(), open_tab("/"), open_tab("/"))
  make_window(first, "Tae", "tea cake scone")
  for tab in [first, second, third] { tab.click("Chapel") }
  second.click("Rename Tae")
  second.type("Title", "Supper")
  third.click("Remove Tae")
  rename_window(first, "Tae", "Tea")
  first.click("Close")
  press_keys(first, "?")
  second.click("Rename it")
  wait(1s)
  expect own_bays(first) == ["Supper: 2 panes laid"]

  second.click("Rename Supper")
  third.click(css(".confirm-buttons button", text: "Remove"))
  wait(1s)
  expect shows_just_chapel(second) and own_bays(first) == [] and title_of(first) == "Pets"
  press_keys(second, "p")
  expect second.count(css(".pane")) == 0
}

test "a window that was kept before there was Rename still opens, and can be renamed" {
  set_time_limit(120s)
  tab = open_orchard()
  name = "CAT/..O/..P Tpo"
  record = `{"edition":0,"original":"CAT/..O/..P","laid":[{"pane":0,"x":4,"y":2}],"hints":1}`
  tab.store(:local, "collection", `{"records":{"` + name + `":` + record + "}}")
  tab.store(:session, "own_in_tab", "\"{name}\"")
  tab.reload()
  tab.click("Chapel")
  rename_window(tab, "Tpo", "Top")
  tab.reload()
  expect title_of(tab) == "Top" and place(tab, "C1") == "4,2"
}

test "with no room to save, a rename lasts until the page is closed" {
  set_time_limit(120s)
  tab = open_orchard()
  make_window(tab, "Tae", "tea cake scone")
  tab.set_storage_full(true)
  tab.click("Chapel")
  rename_window(tab, "Tae", "Tea")
  press_keys(tab, "escape ?")
  expect title_of(tab) == "Tea" and own_bays(tab) == ["Tea: 2 panes laid"]
  tab.reload()
  expect title_of(tab) == "Tae"
}
