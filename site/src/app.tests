import test_tabs { css }
import ./player { open_orchard }

with test_tabs

test "tapping loose panes lays them in a row, and a word is leaded" {
  tab = open_orchard()
  for label in ["B 1 across 1 down", "E 2", "E 3 across 2 down"] { tab.click(label) }
  expect tab.attribute(css(".pane[aria-label='E 2']"), "data-cell") == "1,0"
  expect tab.count(css(".pane.in-word")) == 3 and tab.count(css(".loose")) == 5
}
