import test_tabs { BrowserTab, css }
import ./player { open_window }

with test_tabs

// How many slots are wholly inside the rack's box.
fn slots_in_sight(tab: BrowserTab) -> Int {
  rack = tab.bounding_box(css("#rack"))
  tab.bounding_boxes(css(".slot")).count(slot => {
    rack.x <= slot.x <= rack.x + rack.width - slot.width
      and rack.y <= slot.y <= rack.y + rack.height - slot.height
  })
}

test "in a small window, all of The Cathedral's panes are in sight" {
  tab = open_window(:cathedral)
  tab.resize(900, 600)
  expect slots_in_sight(tab) == 45
}
