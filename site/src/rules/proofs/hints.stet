// The lemmas that take `give_hint` from what its stages claim to what it claims itself.
part of hints

import ../correct { may_displace, has_row, is_correct, reads_as, still_reads }
import ../layouts { Bond, has_bond, has_bond_at }
import ../pane { Pane }
import ../runs { Run, lies_on }
import ../setting { are_set_or_whole, stays_whole }
import ../stretches { Stretch, are_all_found, find_stretches, is_move_into, leads_to }

// Every correct run is in a fit, and every fit is set or left whole.
proof fn keeps_runs(before: Table, after: Table, original: Table, fits: [Fit]) {
  spec (stretches, words) = (find_stretches(before, original), all_runs(original))

  require after.panes == before.panes
  require every it in stretches { fits.any(fit => fit.holds(it)) }
  require any panes: Layout {
    is_rebuilt(after, original, panes) and are_set_or_whole(fits, panes, before, after)
  }

  claim every line in all_runs(before) { keeps_line(after, line, words) }

  prove every panes: Layout {
    if is_rebuilt(after, original, panes) and are_set_or_whole(fits, panes, before, after) {
      every line in all_runs(before) { keeps_line(after, line, words) }
    }
  } by {
    prove every line in all_runs(before) { keeps_line(after, line, words) } by {
      keeps_one_line(before, after, original, stretches, fits, panes, words, line)
    }
  }
}

proof fn keeps_one_line(
  before: Table,
  after: Table,
  original: Table,
  stretches: [Stretch],
  fits: [Fit],
  panes: Layout,
  words: [Run],
  line: Run,
) {
  require after.panes == before.panes and is_rebuilt(after, original, panes)
  require every word in words { lies_on(original, word) }
  require every it in stretches {
    lies_on(before, it.run) and it.is_sound(words) and fits.any(fit => fit.holds(it))
  }

  require are_set_or_whole(fits, panes, before, after)
  require are_all_found(stretches, line, 0, line.panes.size, words)
  claim keeps_line(after, line, words)

  prove every it in stretches {
    still_reads(after, it.run, words) and is_correct(it.run.panes, words)
  } by {
    if fits.first_where(fit => fit.holds(it)) is some(fit) {
      if has_places(panes, fit) {
        set_run_reads(after, original, it, fit, panes, words)
      } else {
        whole_run_reads(before, after, it, fit)
      }
    }
  }

  prove every it in stretches {
    if may_displace(it.run, line, 0, line.panes.size) { it.run == line }
  }
}

proof fn whole_run_reads(before: Table, after: Table, stretch: Stretch, fit: Fit) {
  require after.panes == before.panes and stays_whole(fit, before, after) and fit.holds(stretch)
  require lies_on(before, stretch.run)
    and stretch.run.has_cells(stretch.cells)
    and stretch.cells.size >= 2
  claim has_row(after, stretch.run.axis, stretch.run.panes)

  bonds_make_a_row(before.laid, stretch.run.start, stretch.run.axis, stretch.run.panes, after)
}

proof fn set_run_reads(
  after: Table,
  original: Table,
  stretch: Stretch,
  fit: Fit,
  panes: Layout,
  words: [Run],
) {
  require is_rebuilt(after, original, panes) and has_places(panes, fit) and fit.holds(stretch)
  require stretch.is_sound(words) and every word in words { lies_on(original, word) }
  claim still_reads(after, stretch.run, words)

  run = stretch.run
  if words.first_where(it => is_move_into(fit.to_original, run, it)) is some(word) {
    prove every from in 0..word.panes.size {
      if reads_as(run.panes, word, from) and leads_to(fit.to_original, run, word, from) {
        has_row(after, word.axis, word.panes[from..from + run.panes.size])
      }
    } by {
      stretch_is_set(after, original, stretch, fit, panes, word, from)
    }
  }
}

proof fn stretch_is_set(
  after: Table,
  original: Table,
  stretch: Stretch,
  fit: Fit,
  panes: Layout,
  word: Run,
  from: Int,
) {
  require is_rebuilt(after, original, panes) and has_places(panes, fit) and fit.holds(stretch)
  require stretch.run.has_cells(stretch.cells)
    and stretch.cells.size >= 2
    and lies_on(original, word)
  require reads_as(stretch.run.panes, word, from)
    and leads_to(fit.to_original, stretch.run, word, from)
  claim has_row(after, word.axis, word.panes[from..from + stretch.run.panes.size])

  size = stretch.cells.size
  if word.start.along(word.axis, from) is some(start) {
    prove every k in 0..size {
      start.along(word.axis, k) is some(place)
        and fit.to_original.image(stretch.cells[k]) == place
        and panes.has(place)
        and original.pane_at(place) == word.panes[from + k]
    }

    prove every k in 1..size { is_still_bonded(panes, start, word.axis, k, after) } by {
      if start.along(word.axis, k - 1) is some(here) and start.along(word.axis, k) is some(there) {
        prove has_bond_at(
          panes,
          Bond { first: panes[here], second: panes[there], axis: word.axis },
          here,
        )
      }
    }

    bonds_make_a_row(panes, start, word.axis, word.panes[from..from + size], after)
  }
}

spec fn id_along(layout: Layout, start: Cell, axis: Axis, count: Int) -> Int? {
  cell = try start.along(axis, count)
  if layout.has(cell) { layout[cell] } else { none }
}

// On the table, pane `k` of a row in the layout is bonded to the one before it.
spec fn is_still_bonded(layout: Layout, start: Cell, axis: Axis, k: Int, table: Table) -> Bool {
  id_along(layout, start, axis, k - 1) is some(first)
    and id_along(layout, start, axis, k) is some(second)
    and has_bond(table.laid, Bond { first, second, axis })
}

// No pane is in two places, so panes that are each bonded to the last lie in one line.
proof fn bonds_make_a_row(layout: Layout, start: Cell, axis: Axis, row: [Pane], table: Table) {
  require row.size >= 2
  require every k, pane in row {
    id_along(layout, start, axis, k) is some(id) and table.panes.get(id) == pane
  }

  require every k in 1..row.size { is_still_bonded(layout, start, axis, k, table) }
  claim has_row(table, axis, row)

  if id_along(layout, start, axis, 0) is some(id) and table.place_of(id) is some(head) {
    prove every k in 0..row.size {
      id_along(table.laid, head, axis, k) == id_along(layout, start, axis, k)
    } by {
      if k > 0 {
        prove id_along(table.laid, head, axis, k - 1) == id_along(layout, start, axis, k - 1)
      }
    }
  }
}

proof fn makes_progress(
  fit: Fit,
  kind: Kind,
  place: Cell,
  before: Table,
  after: Table,
  original: Table,
) {
  require is_one_piece(original)
  require any panes: Layout {
    is_rebuilt(after, original, panes)
      and has_places(panes, fit)
      and (kind is :only_exchanged | :only_turned or panes.has(place))
  }

  require match kind {
    :laid_pane | :joined_runs => is_beside(fit, place)
    :only_exchanged => has_a_stand_in(fit, before, original)
    :only_turned => not fit.cells.is_empty() and has_all_or_none(fit, original)
  }

  claim builds_on(fit, kind, before, after, original)
}

proof fn bare_table_has_no_runs(table: Table, original: Table) {
  claim if table.laid.is_empty() { all_runs(table).is_empty() }
  claim if table.laid.is_empty() and find_fits(table, original) returns fits { fits.is_empty() }

  if find_fits(table, original) returns fits {
    prove every it in find_stretches(table, original) {
      table.pane_along(it.run.start, it.run.axis, 0) is not none
    }

    prove if not fits.is_empty() { not find_stretches(table, original).is_empty() } by {
      prove not fits[0].cells.is_empty()
    }
  }
}
