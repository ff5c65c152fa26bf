// Exchanges laid panes for others with the same letters, until they have the numbers that are
// needed. Ties go by the order of the rows and of the rack, and the original window plays no part.
import ./grid { Axis, Cell }
import ./pane { Pane }
import ./table { Table }

// The pane in this cell has to have this number, along `numbering`.
pub data Need { cell: Cell, numbering: Axis, number: Int }

// One way to number some panes.
pub type Scheme = List<Need>

// The schemes that would do for the same panes, best first.
pub data Options { schemes: List<Scheme> }

pub spec fn meets(table: Table, needs: [Need]) -> Bool {
  every need in needs {
    if table.pane_at(need.cell) is some(pane) { pane.number(need.numbering) == need.number }
  }
}

pub spec fn has_same_letters(before: Table, after: Table) -> Bool {
  after.panes == before.panes
    and every cell: Cell { after.pane_at(cell)?.letter == before.pane_at(cell)?.letter }
}

// The table numbered by one scheme from each of the options, and with a crossing pane in each of
// the `crossings`. Earlier options have first choice.
pub fn exchanged(table: Table, options: [Options], crossings: [Cell]) -> Table? {
  claim if result is some(after) {
    has_same_letters(table, after) and meets_each(after, options)
  }

  // What has only one scheme is settled first, which leaves little to search.
  needs = options.filter(it => it.schemes.size == 1).flat_map(it => copy it.schemes[0])
  searched(table, needs, options.filter(it => it.schemes.size != 1), crossings)
}

pub spec fn meets_each(table: Table, options: [Options]) -> Bool {
  every it in options {
    any scheme in it.schemes { meets(table, scheme) }
  }
}

fn searched(table: Table, needs: [Need], options: [Options], crossings: [Cell]) -> Table? {
  claim if result is some(after) {
    has_same_letters(table, after) and meets(after, needs) and meets_each(after, options)
  }

  after = try matched(Demand { table, needs, crossings })
  first = options.first() else return after
  for scheme in first.schemes {
    if searched(table, needs + scheme, options[1..], crossings) is some(found) { return found }
  }

  none
}

// The letters have to be those of the `table`.
data Demand { table: read Table, needs: [Need], crossings: [Cell] }

fn Demand.allows(self, cell: Cell, pane: Pane) -> Bool {
  @table.pane_at(cell)?.letter == pane.letter
    and (pane.is_crossing() or not @crossings.has(cell))
    and @needs.all(need => need.cell != cell or pane.number(need.numbering) == need.number)
}

spec fn Demand.allows_all(self, table: Table) -> Bool {
  table.panes == @table.panes and every cell, id in table.laid { @allows(cell, table.panes[id]) }
}

// A pane that suits its cell stays there, unless another cell can't do without it.
fn matched(demand: Demand) -> Table? {
  claim if result is some(after) {
    has_same_letters(demand.table, after) and meets(after, demand.needs)
  }

  var table = copy demand.table
  unsuited = table.laid
    .filter((cell, id) => not demand.allows(cell, table.panes[id]))
    .keys()
    .sorted_by(cell => (cell.y, cell.x))
  table.lift_all(unsuited)
  for k, cell in unsuited {
    invariant demand.allows_all(table)
    invariant every other, _ in demand.table.laid {
      table.laid.has(other) or unsuited[k..].has(other)
    }

    var tried = Set<Int>()
    table = try filled(table, cell, demand, edit tried)
  }

  table
}

// Fills an empty cell with a loose pane, or else with a laid one whose own cell can be filled in
// turn. A plain pane is preferred, except where two runs meet.
fn filled(table: Table, cell: Cell, demand: Demand, edit tried: Set<Int>) -> Table? {
  proved require demand.allows_all(table)
  claim if result is some(after) {
    demand.allows_all(after)
      and after.laid.has(cell)
      and every other, _ in table.laid { after.laid.has(other) }
  }

  is_crossed = demand.table.is_in_two_runs(cell)
  suitable = List
    .filled_by(table.panes.size, id => id)
    .filter(id => demand.allows(cell, table.panes[id]))
    .sorted_by(id => (table.place_of(id) is not none, table.panes[id].is_crossing() != is_crossed))
  for id in suitable {
    if tried.has(id) { continue }
    tried.add(id)
    var after = copy table
    after.lay(id, cell)
    emptied = table.place_of(id) else return after
    if filled(after, emptied, demand, edit tried) is some(found) { return found }
  }

  none
}
