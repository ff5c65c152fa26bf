// Chooses a way for each of several runs, so that no two take the same slot. Runs that could each
// go in many words have far too many choices to try them all. The search counts tries and not time,
// so the same table gets the same answer on every device.

const most_tries = 2_000

// The slots that a run takes in one of its places. They're numbered from 0.
pub type Way = List<Int>

// For each run, the index of its way. An earlier run has first choice, and so has an earlier way.
// This is none if there's no room for them all, or if none was found in time.
pub fn seat(runs: [List<Way>], slot_count: Int) -> List<Int>? {
  var search = Search { is_taken: List.filled(slot_count, false), tries_left: most_tries }
  search.seat(runs)
}

data Search { is_taken: List<Bool>, tries_left: Int }

fn Search.seat(edit self, runs: [List<Way>]) -> List<Int>? {
  first = runs.first() else return []
  if not runs.all(ways => ways.any(way => @has_room(way))) { return none }
  for index, way in first {
    if @tries_left == 0 { return none }
    if not @has_room(way) { continue }
    @tries_left -= 1
    for slot in way { @is_taken[slot] = true }
    if @seat(runs[1..]) is some(others) { return [index] + others }
    for slot in way { @is_taken[slot] = false }
  }

  none
}

fn Search.has_room(self, way: Way) -> Bool { way.all(slot => not @is_taken[slot]) }
