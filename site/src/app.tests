import test_tabs { css, open_tab }
import ./player {
  choose_window, loose, open_orchard, open_window, place, places, press_keys, tap_panes,
}

with test_tabs

test "a first visit explains the game, once, and the explanation can be had again" {
  tab = open_tab("/")
  expect tab.is_visible("The drawing is lost")
  tab.click("To the light table")
  press_keys(tab, "p")
  expect tab.texts(css("h1")) == ["Pets"] and place(tab, "P1") == "0,0"
  tab.reload()
  expect not tab.is_visible("The drawing is lost")
  tab.click("How to play")
  expect tab.is_visible("The drawing is lost")
  tab.click("Making and sending a window")
  expect tab.has_text(css("details[open]"), "a title and 2 to 10 built-in words")
  expect tab.has_text(css("details[open]"), "Rename, under any of your windows")
}

test "the first window is finished just as README.md shows" {
  tab = open_tab("/")
  tab.click("To the light table")
  expect tab.texts(css(".loose")) == ["D 1", "P 1", "G 3", "N 3", "Y 4", "O 2 2"]
  press_keys(tab, "p o n y")
  expect tab.texts(css(".remark")) == ["PONY is a word."]
  press_keys(tab, "left left left up space d o g")
  expect places(tab, "D1 P1 O22 N3 Y4 G3") == "1,-1 0,0 1,0 2,0 3,0 1,1"
  expect tab.texts(css(".account")) == ["6 panes, set without a hint."]
}

test "tapping loose panes lays them in a row, and a word is leaded" {
  tab = open_orchard()
  tap_panes(tab, "B11 E2 E32")
  expect place(tab, "E2") == "1,0"
  expect tab.count(css(".pane.in-word")) == 3 and tab.count(css(".loose")) == 5
}

test "sound stays off once it's turned off" {
  tab = open_orchard()
  expect tab.attribute("Sound", "aria-pressed") == "true"
  tab.click("Sound")
  tab.reload()
  expect tab.attribute("Sound", "aria-pressed") == "false"
}

test "on a phone, the largest window's panes and buttons are all on the screen" {
  (width, height) = each((390, 700), (320, 600), (844, 390))
  tab = open_orchard()
  tab.resize(width, height)
  choose_window(tab, "The Cathedral")
  expect tab.count(css(".loose")) == 45
  for box in tab.bounding_boxes(css("button")) {
    expect box.x >= 0.0 and box.x + box.width <= F64(width) and box.y + box.height <= F64(height)
  }

  expect tab.bounding_box(css("#table")).height > 150.0
}

test "a finger lays a pane with a tap, just once" {
  tab = open_orchard()
  tab.tap(loose("B11"))
  tab.tap(loose("E2"))
  expect place(tab, "E2") == "1,0" and tab.count(css(".pane")) == 2
}

test "nothing that's done at random breaks the page" {
  set_time_limit(120s)
  open_orchard().run_random_steps(80)
}

test "on a small phone, the longest subject's title has one line, beside all the buttons" {
  tab = open_window(:sky)
  for width in [320, 401, 441] {
    tab.resize(width, 568)
    expect tab.bounding_box(css("h1")).height < 30.0
    expect not tab.bounding_box(css(".masthead p")).overlaps(tab.bounding_box("Chapel"))
  }
}
