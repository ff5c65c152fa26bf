// Lays one word across another on the page, each time in a subject's first window.
import test_tabs { BrowserTab, css }
import ./player {
  carry, click_cell, drag, loose, open_window, place, places, point_at_cell, press_keys, tap_panes,
}

with test_tabs

fn cell_of(tab: BrowserTab, mark: Str) -> (Int, Int) {
  cell = place(tab, mark) else panic("that pane isn't laid")
  numbers = cell.split(',').list().filter_map(part => part.to_int())
  (numbers[0], numbers[1])
}

// Drags a piece by the pane with one mark, and drops it on the pane with the other.
fn drop(tab: BrowserTab, held: Str, onto: Str) { drag(tab, cell_of(tab, held), cell_of(tab, onto)) }

fn kettle_and_ladle() -> BrowserTab {
  tab = open_window(:kitchen)
  press_keys(tab, "k e t t l e enter l a d l e /")
  tab
}

test "two words join with a crossing from the rack, whichever is dropped, and one Undo parts them" {
  set_time_limit(120s)
  (held, onto) = each(("E5", "E2"), ("E2", "E5"))
  tab = kettle_and_ladle()
  (before, shared) = (places(tab, "K1 E2 L1 E5"), place(tab, onto))
  drop(tab, held, onto)
  expect tab.texts(css(".tally span")) == ["2 of 5 words", "11 panes loose"]
  expect place(tab, "E25") == shared and tab.is_visible(loose("E2")) and tab.is_visible(loose("E5"))
  tab.click("Undo")
  expect places(tab, "K1 E2 L1 E5") == before and tab.is_visible(loose("E25"))
}

test "two words don't join at a letter where no crossing fits, and do at one where it does" {
  set_time_limit(120s)
  tab = open_window(:castle)
  press_keys(tab, "l a n c e enter p a g e /")
  marks = "L1 A2 N33 C4 E5 P1 A32 G3 E54"
  before = places(tab, marks)
  drop(tab, "A32", "A2")
  expect tab.texts(css(".tally li")) == ["LANCE", "PAGE"]
  expect tab.texts(css(".remark")) == ["No crossing pane fits there."]
  expect places(tab, marks) == before

  shared = place(tab, "E5")
  drop(tab, "E54", "E5")
  expect tab.texts(css(".tally li")) == ["LANCE", "PAGE"]
  expect place(tab, "E54") == shared and tab.is_visible(loose("E5"))
}

// The words keep a row apart on the way, since E5 and E6 would hold together if they touched.
test "either word can be slid into the joint" {
  set_time_limit(120s)
  tab = kettle_and_ladle()
  if each(true, false) {
    press_keys(tab, "shift+up ".repeat(4) + "shift+left ".repeat(6) + "shift+down shift+down")
  } else {
    click_cell(tab, 1, 0)
    press_keys(tab, "shift+down ".repeat(4) + "shift+right ".repeat(6) + "shift+up shift+up")
  }

  expect tab.texts(css(".tally span")) == ["2 of 5 words", "11 panes loose"]
  expect place(tab, "E25") is not none
}

test "a crossing that's laid elsewhere isn't fetched, and the shadow and the remark say so" {
  set_time_limit(120s)
  tab = kettle_and_ladle()
  carry(tab, cell_of(tab, "E5"), cell_of(tab, "E2"))
  expect tab.count(css(".landing:not(.blocked)")) == 1
  tab.press("escape")
  tab.pointer_up()

  tab.hover(loose("E25"))
  tab.pointer_down()
  point_at_cell(tab, 3, 2)
  tab.pointer_up()
  before = places(tab, "K1 E2 L1 E5 E25")
  carry(tab, cell_of(tab, "E5"), cell_of(tab, "E2"))
  expect tab.count(css(".landing.blocked")) == 1
  tab.pointer_up()
  expect tab.texts(css(".remark")) == ["The crossing E is elsewhere on the table."]
  expect places(tab, "K1 E2 L1 E5 E25") == before
}

test "of two crossings that meet, the one that suits the words as they lie stays" {
  set_time_limit(120s)
  tab = open_window(:music)
  tap_panes(tab, "T11 E2 N34 O4 R52")
  press_keys(tab, "right right space")
  tap_panes(tab, "H1 O2 R3 N43")
  drop(tab, "N43", "N34")
  expect place(tab, "N34") == "2,0" and tab.is_visible(loose("N43"))
  expect tab.texts(css(".tally li")) == ["HORN", "TENOR"]
}

test "two words join sideways, and both count after one Turn" {
  set_time_limit(120s)
  tab = open_window(:harbor)
  press_keys(tab, "s h e l l enter n e t /")
  drop(tab, "E2", "E3")
  expect place(tab, "E23") == "2,0" and tab.texts(css(".tally li")) == []
  tab.click("Turn")
  expect tab.texts(css(".tally li")) == ["NET", "SHELL"]
}
