import test_tabs { css, open_tab }
import ./player { open_orchard, place, press_keys, tap_panes }

with test_tabs

test "a first visit explains the game, once, and the explanation can be had again" {
  tab = open_tab("/")
  expect tab.is_visible("The drawing is lost")
  tab.click("To the light table")
  press_keys(tab, "p")
  expect tab.texts(css("h1")) == ["Pets"] and place(tab, "P1") == "0,0"
  tab.reload()
  expect not tab.is_visible("The drawing is lost")
  tab.click("How to play")
  expect tab.is_visible("The drawing is lost")
}

test "tapping loose panes lays them in a row, and a word is leaded" {
  tab = open_orchard()
  tap_panes(tab, "B11 E2 E32")
  expect place(tab, "E2") == "1,0"
  expect tab.count(css(".pane.in-word")) == 3 and tab.count(css(".loose")) == 5
}

test "sound stays off once it's turned off" {
  tab = open_orchard()
  expect tab.attribute("Sound", "aria-pressed") == "true"
  tab.click("Sound")
  tab.reload()
  expect tab.attribute("Sound", "aria-pressed") == "false"
}
