import test_tabs { css }
import ./player {
  carry, drag, loose, middle_of, open_orchard, place, places, point_at_cell, tap_panes,
}

with test_tabs

test "a loose pane is dragged to a cell" {
  tab = open_orchard()
  tab.hover(loose("A3"))
  tab.pointer_down()
  point_at_cell(tab, -2, 1)
  tab.pointer_up()
  expect place(tab, "A3") == "-2,1" and tab.count(css(".pane")) == 1
}

test "a loose pane that's dropped on another replaces it, until Undo" {
  tab = open_orchard()
  tap_panes(tab, "B11 E2")
  tab.hover(loose("U2"))
  tab.pointer_down()
  point_at_cell(tab, 1, 0)
  tab.pointer_up()
  expect places(tab, "B11 U2 E2") == "0,0 1,0 loose"
  expect tab.texts(css(".remark")) == ["BU isn't a built-in word yet."]
  tab.click("Undo")
  expect places(tab, "B11 E2 U2") == "0,0 1,0 loose"
}

test "a loose pane that's dropped off the table stays in the rack" {
  tab = open_orchard()
  tab.drag(loose("A3"), css("h1"))
  expect tab.count(css(".pane")) == 0
  tab.click(loose("A3"))
  expect place(tab, "A3") == "0,0"
}

test "a run moves as one, and Shift takes one pane out of it" {
  tab = open_orchard()
  tap_panes(tab, "B11 E2 E32")
  drag(tab, (1, 0), (-1, 1))
  expect [place(tab, "B11"), place(tab, "E2"), place(tab, "E32")] == ["-2,1", "-1,1", "0,1"]
  tab.key_down("shift")
  drag(tab, (-1, 1), (2, 2))
  expect [place(tab, "B11"), place(tab, "E2"), place(tab, "E32")] == ["-2,1", "2,2", "0,1"]
}

test "a run can't land on other panes, and its shadow says so" {
  tab = open_orchard()
  tap_panes(tab, "P1 E2 D3 U2")
  carry(tab, (0, 0), (2, 0))
  expect tab.count(css(".landing.blocked rect")) == 3
  tab.pointer_up()
  expect place(tab, "P1") == "0,0" and place(tab, "U2") == "3,0"
  expect tab.is_visible("Other panes are in the way.")
}

test "a run that's dragged to the rack is put back" {
  tab = open_orchard()
  tap_panes(tab, "B11 E2 E32")
  point_at_cell(tab, 0, 0)
  tab.pointer_down()
  tab.point_at(css("#rack"), 100.0, 100.0)
  tab.pointer_up()
  expect tab.count(css(".pane")) == 0 and tab.count(css(".loose")) == 8
}

test "a touch that's interrupted, or becomes a pinch, moves nothing" {
  is_pinch = each(true, false)
  tab = open_orchard()
  tap_panes(tab, "P1")
  (x, y) = middle_of(tab, 0, 0)
  tab.finger_down(css("#table"), x, y)
  tab.finger_move(css("#table"), x + 150.0, y)
  expect tab.count(css(".carried")) == 1
  if is_pinch {
    tab.finger_down(css("#table"), 50.0, 50.0, finger: 2)
    tab.finger_up(finger: 2)
    tab.finger_up()
  } else {
    tab.cancel_touch()
  }

  expect place(tab, "P1") == "0,0" and tab.count(css(".carried")) == 0
}

test "dragging bare table pans it, and Show all brings it back" {
  tab = open_orchard()
  (x, y) = middle_of(tab, 0, 0)
  tab.point_at(css("#table"), 50.0, 50.0)
  tab.pointer_down()
  tab.point_at(css("#table"), 150.0, 50.0)
  tab.pointer_up()
  expect (middle_of(tab, 0, 0).0 - x - 100.0).abs() < 1.0
  tab.click("Show all")
  expect middle_of(tab, 0, 0) == (x, y)
}

test "a finger that slips a little still taps, in the rack as on the table" {
  slip = each(4.0, 7.0, 9.0)
  tab = open_orchard()
  tab.finger_down(loose("P1"), 15.0, 15.0)
  tab.finger_move(loose("P1"), 15.0 + slip, 15.0)
  tab.finger_up()
  expect place(tab, "P1") == "0,0"
  (x, y) = middle_of(tab, 0, 0)
  tab.finger_down(css("#table"), x, y)
  tab.finger_move(css("#table"), x + slip, y)
  tab.finger_up()
  expect tab.attribute(css(".cursor"), "data-cell") == "0,0"
}

test "a mouse that has moved too far for a click is already carrying the pane" {
  tab = open_orchard()
  tap_panes(tab, "P1")
  (x, y) = middle_of(tab, 0, 0)
  tab.point_at(css("#table"), x, y)
  tab.pointer_down()
  tab.point_at(css("#table"), x + 5.0, y)
  expect tab.count(css(".carried")) == 1
}
