// Groups that could each have any one of the slots.
fn alike(count: Int, slot_count: Int) -> List<List<Seat>> {
  List.filled(count, List.filled_by(slot_count, slot => Seat.filled(1, slot)))
}

test "earlier groups have first choice, and give it up only to make room" {
  expect seat_all(alike(3, 4), 4) == [0, 1, 2]
  expect seat_all(alike(2, 4) + [[[0, 3]]], 4) == [1, 2, 0]
}

test "a group with just one seat is found room at once, behind any number of others" {
  expect seat_all(alike(19, 20) + alike(1, 1), 20)?.first() == 1
}

test "the search gives up where there's no room, and where it would take too long to find any" {
  expect seat_all(alike(21, 20), 20) is none
  expect seat_all(alike(5, 7) + alike(2, 2), 7) == [2, 3, 4, 5, 6, 0, 1]
  expect seat_all(alike(10, 20) + alike(10, 10), 20) is none
}
