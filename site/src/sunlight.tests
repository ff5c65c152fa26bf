import test_tabs { BrowserTab, css }
import ./player {
  click_cell, finish_by_hints, open_orchard, open_saved, open_window, press_keys, tap_panes,
  title_of,
}
import ./rules/helpers { puzzle_of }

with test_tabs

fn lay_all_but_r(tab: BrowserTab) {
  press_keys(tab, "b e e left up space p e a")
  click_cell(tab, 0, 1)
  tap_panes(tab, "U2 D3")
}

test "the sun comes through once the last pane is set, and not before" {
  tab = open_orchard()
  lay_all_but_r(tab)
  expect tab.count(css(".sunlight")) == 0
  click_cell(tab, 2, 2)
  tap_panes(tab, "R4")
  expect tab.texts(css(".plaque .words")) == ["BEE, BUD, PEAR"]
  expect tab.texts(css(".account")) == ["8 panes, set without a hint."]
  expect tab.count(css(".scene .set-pane")) == 8
  expect tab.attribute(css(".scene .set-pane[data-letter=R]"), "transform") == "translate(120 120)"
}

test "a full table that's wrong stays dark, and says why" {
  tab = open_orchard()
  lay_all_but_r(tab)
  tap_panes(tab, "R4")
  expect tab.count(css(".sunlight")) == 0 and tab.count(css(".loose")) == 0
  expect tab.attribute(css(".remark"), "data-tone") == "wrong"
}

test "another arrangement of the panes is accepted" {
  tab = open_saved(puzzle_of("CAT/..O/..P"), [])
  press_keys(tab, "c o t left space t a p")
  expect tab.texts(css(".plaque .words")) == ["COT, TAP"]
  expect tab.is_visible("The old window was different, but yours satisfies every pane.")
}

test "hints finish a window and are counted, and it stays finished" {
  tab = open_orchard()
  press_keys(tab, "? ? ? ? ? ? ? ? ? backspace ctrl+z")
  tab.reload()
  expect tab.texts(css(".account")) == ["8 panes, set with 7 hints."]
}

test "a finished window leads on to the next subject, or to another edition" {
  tab = open_orchard()
  finish_by_hints(tab)
  (button, title) = each(("Next: Weather", "Weather"), ("Another on this subject", "The Orchard"))
  tab.click(button)
  tab.reload()
  expect tab.texts(css("h1")) == [title]
  expect tab.count(css(".sunlight")) == 0 and tab.count(css(".pane")) == 0
}

test "Next goes round from the last subject to the first, until all twelve are restored" {
  set_time_limit(240s)
  tab = open_window(:cathedral)
  finish_by_hints(tab)
  expect tab.texts(css(".choices .primary")) == ["Next: Pets"]
  for _ in 0..11 {
    tab.click(css(".choices .primary"))
    finish_by_hints(tab)
  }

  expect title_of(tab) == "The Castle"
  expect tab.is_visible("Every window in the chapel is restored.")
  expect tab.texts(css(".plaque button")) == ["Another on this subject"]
  tab.click("Chapel")
  expect tab.texts(css(".count")) == ["12 of 12 windows restored"]
}

test "another window on a subject has other words, twenty times over" {
  set_time_limit(120s)
  tab = open_window(:pets)
  var words = List<Text>()
  for _ in 0..=20 {
    finish_by_hints(tab)
    words.extend(tab.texts(css(".plaque .words")))
    tab.click("Another on this subject")
  }

  expect words.size == 21 and words[0] == "DOG, PONY"
  for k in 1..words.size { expect words[k] != words[k - 1] }
  expect Set.of(words[..12]).size >= 8
}
