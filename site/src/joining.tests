// Lays one word across another on the page, each time in a subject's first window.
import test_tabs { BrowserTab, css }
import ./player { drag, loose, open_window, place, press_keys }

with test_tabs

fn cell_of(tab: BrowserTab, mark: Str) -> (Int, Int) {
  cell = place(tab, mark) else panic("that pane isn't laid")
  numbers = cell.split(',').list().filter_map(part => part.to_int())
  (numbers[0], numbers[1])
}

// Drags a piece by the pane with one mark, and drops it on the pane with the other.
fn drop(tab: BrowserTab, held: Str, onto: Str) { drag(tab, cell_of(tab, held), cell_of(tab, onto)) }

fn places(tab: BrowserTab, marks: Str) -> List<Text?> {
  marks.words().list().map(mark => place(tab, mark))
}

fn kettle_and_ladle() -> BrowserTab {
  tab = open_window(:kitchen)
  press_keys(tab, "k e t t l e enter l a d l e /")
  tab
}

test "two words join with a crossing from the rack, whichever is dropped, and one Undo parts them" {
  (held, onto) = each(("E5", "E2"), ("E2", "E5"))
  tab = kettle_and_ladle()
  (before, shared) = (places(tab, "K1 E2 L1 E5"), place(tab, onto))
  drop(tab, held, onto)
  expect tab.texts(css(".tally span")) == ["2 of 5 words", "11 panes loose"]
  expect place(tab, "E25") == shared and tab.is_visible(loose("E2")) and tab.is_visible(loose("E5"))
  tab.click("Undo")
  expect places(tab, "K1 E2 L1 E5") == before and tab.is_visible(loose("E25"))
}

test "two words don't join at a letter where no crossing fits, and do at one where it does" {
  tab = open_window(:castle)
  press_keys(tab, "l a n c e enter p a g e /")
  marks = "L1 A2 N33 C4 E5 P1 A32 G3 E54"
  before = places(tab, marks)
  drop(tab, "A32", "A2")
  expect tab.texts(css(".tally li")) == ["LANCE", "PAGE"]
  expect tab.texts(css(".remark")) == ["No crossing pane fits there."]
  expect places(tab, marks) == before

  shared = place(tab, "E5")
  drop(tab, "E54", "E5")
  expect tab.texts(css(".tally li")) == ["LANCE", "PAGE"]
  expect place(tab, "E54") == shared and tab.is_visible(loose("E5"))
}
