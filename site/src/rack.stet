// The loose panes. Each keeps its own slot, so nothing shifts when one is taken.
import extra/gestures
import ./game
import ./glass { Glass }
import ./hand
import ./rules/pane { Pane }

data Shelf { key name: Text, ids: List<Int> }

// The panes are already in the order of their marks, so each shelf is a stretch of them.
fn shelves_for(panes: [Pane]) -> List<Shelf> {
  var shelves = Map<Text, List<Int>>()
  for id, pane in panes {
    name = if pane.is_crossing() { "Crossings" } else { ordinal(pane.number(:across)) }
    shelves.get_or_insert(name, []).push(id)
  }

  shelves.map((name, ids) => Shelf { name, ids })
}

table ordinal(number: Int) -> Text {
  1    => "1st"
  2    => "2nd"
  3    => "3rd"
  else => "{number}th"
}

pub view Rack() {
  live loose = game.table.loose()

  <section
    id="rack"
    aria-label="Loose panes"
    tabindex="-1"
    class.crowded={game.table.panes.size > 30}
    class.receiving={hand.is_over_rack}
  >
    for shelf in shelves_for(game.table.panes) {
      <div
        class="shelf"
        class.crossings={shelf.name == "Crossings"}
        role="group"
        aria-label={shelf.name}
      >
        <span class="shelf-name" aria-hidden="true">{shelf.name}</span>
        <div class="slots">
          for id in shelf.ids {
            <div class="slot">
              if @loose.has(id) { <LoosePane id={id} pane={game.table.panes[id]}/> }
            </div>
          }
        </div>
      </div>
    }
  </section>
}

view LoosePane(id: Int, pane: Pane) {
  var pointers = gestures.Pointers.new()

  // The browser sends a click at the end of a drag too, even one that was called off.
  var was_dragged = false

  <button
    class="plain loose"
    class.lifted={hand.is_carrying_pane(id)}
    aria-label={pane.label()}
    on.pointerdown={
      @was_dragged = false
      if event.button != 0 { return }
      @pointers.press(event)
      hand.pick_up(:loose(id), event)
    }
    on.pointermove={
      if @pointers.move(event) is not none { hand.follow(event) }
      if hand.is_carrying_pane(id) { @was_dragged = true }
    }
    on.pointerup={
      @pointers.lift(event)
      _ = hand.let_go(event)
    }
    on.pointercancel={
      @pointers.cancel(event)
      hand.cancel()
    }
    on.click={if event.click_count == 0 or not @was_dragged { game.lay(id) }}
  >
    <svg viewBox="0 0 60 60" aria-hidden="true"><Glass pane={pane}/></svg>
  </button>
}
