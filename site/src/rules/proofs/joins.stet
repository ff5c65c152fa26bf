// What the steps of a join tell each other, and the lemmas behind `spoils_none`.
part of joins

// The layers share out the table's panes, and each of their squares has one of its own.
spec fn is_merged(table: Table, layers: Layers, landed: Table) -> Bool {
  landed.panes == table.panes
    and layers.fills_same_cells(landed)
    and has_letters_of(landed, layers.above)
    and has_letters_of(landed, layers.below)
    and every cell, id in landed.laid {
      layers.holds(cell, id)
        and table.place_of(id) is not none
        and every other: Cell { other == cell or not layers.holds(other, id) }
    }
}

spec fn has_letters_of(landed: Table, layer: Table) -> Bool {
  every cell, _ in layer.laid { landed.pane_at(cell)?.letter == layer.pane_at(cell)?.letter }
}

spec fn is_from_source(table: Table, layers: Layers, cell: Cell, pick: Pick) -> Bool {
  match pick.source {
    :met => layers.holds(cell, pick.id)
    :rack => table.place_of(pick.id) is none
    :elsewhere => true
  }
}

spec fn is_suitable(table: Table, layers: Layers, landed: Table, cell: Cell, pick: Pick) -> Bool {
  table.panes.get(pick.id) is some(pane)
    and pane.is_crossing()
    and landed.pane_at(cell)?.letter == pane.letter
    and is_from_source(table, layers, cell, pick)
}

spec fn are_distinct(picks: Picks) -> Bool {
  every here, one in picks {
    every there, other in picks { one.id != other.id or here == there }
  }
}

spec fn are_suitable(table: Table, layers: Layers, landed: Table, picks: Picks) -> Bool {
  (every cell: Cell { picks.has(cell) == layers.joints().has(cell) })
    and are_distinct(picks)
    and every cell, pick in picks { is_suitable(table, layers, landed, cell, pick) }
}

spec fn planned_id(landed: Table, picks: Picks, cell: Cell) -> Int? {
  if picks.get(cell) is some(pick) { pick.id } else { landed.laid.get(cell) }
}

spec fn planned_pane(landed: Table, picks: Picks, run: Run, k: Int) -> Pane? {
  landed.panes.get(try planned_id(landed, picks, try run.start.along(run.axis, k)))
}

spec fn counts_up(landed: Table, picks: Picks, run: Run, is_turned: Bool) -> Bool {
  opaque
  every k in 1..run.panes.size {
    planned_pane(landed, picks, run, k - 1) is some(previous)
      and planned_pane(landed, picks, run, k) is some(pane)
      and pane.follows(previous, numbering(run.axis, is_turned))
  }
}

spec fn is_as_planned(landed: Table, picks: Picks, after: Table) -> Bool {
  after.panes == landed.panes
    and every cell: Cell { after.laid.get(cell) == planned_id(landed, picks, cell) }
}

proof fn picks_spoil_none(
  table: Table,
  layers: Layers,
  landed: Table,
  picks: Picks,
  after: Table,
  lines: [Run],
) {
  require is_merged(table, layers, landed)
  require are_suitable(table, layers, landed, picks) and is_as_planned(landed, picks, after)
  require every run in lines { layers.has_line(run) and has_clear_ends(landed, run) }
  require any is_turned: Bool {
    every run in lines { counts_up(landed, picks, run, is_turned) }
  }

  claim spoils_none(lines, after)

  prove every cell: Cell { after.pane_at(cell)?.letter == landed.pane_at(cell)?.letter }
  prove every run in lines {
    every is_turned: Bool {
      if counts_up(landed, picks, run, is_turned) { is_unspoiled(after, run, is_turned) }
    }
  } by {
    line_is_unspoiled(layers, landed, picks, after, run, is_turned)
  }
}

proof fn line_is_unspoiled(
  layers: Layers,
  landed: Table,
  picks: Picks,
  after: Table,
  run: Run,
  is_turned: Bool,
) {
  require is_as_planned(landed, picks, after) and counts_up(landed, picks, run, is_turned)
  require every cell: Cell { after.pane_at(cell)?.letter == landed.pane_at(cell)?.letter }
  require has_letters_of(landed, layers.above) and has_letters_of(landed, layers.below)
  require layers.has_line(run) and has_clear_ends(landed, run)
  claim is_unspoiled(after, run, is_turned)
}
