// Chooses a seat for each of several groups of panes, so that no two take the same slot. Groups
// that could each go in many words have far too many choices to try them all. The search counts
// tries and not time, so the same table gets the same answer on every device.

const most_tries = 2_000

// The slots that a group takes in one of its places. They're numbered from 0.
pub type Seat = List<Int>

// For each group, the index of its seat. An earlier group has first choice, and an earlier seat is
// better. This is none if there's no room for them all, or if none was found in time.
pub fn seat_all(groups: [List<Seat>], slot_count: Int) -> List<Int>? {
  var search = Search { is_taken: List.filled(slot_count, false), tries_left: most_tries }
  search.seat_all(groups)
}

data Search { is_taken: List<Bool>, tries_left: Int }

fn Search.seat_all(edit self, groups: [List<Seat>]) -> List<Int>? {
  first = groups.first() else return []
  if not groups.all(seats => seats.any(seat => @has_room(seat))) { return none }
  for index, seat in first {
    if @tries_left == 0 { return none }
    if not @has_room(seat) { continue }
    @tries_left -= 1
    for slot in seat { @is_taken[slot] = true }
    if @seat_all(groups[1..]) is some(others) { return [index] + others }
    for slot in seat { @is_taken[slot] = false }
  }

  none
}

fn Search.has_room(self, seat: Seat) -> Bool { seat.all(slot => not @is_taken[slot]) }
