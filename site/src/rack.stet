// The loose panes. Each keeps its own slot, so nothing shifts when one is taken.
import browser
import extra/gestures
import ./game
import ./glass { Glass }
import ./hand
import ./play
import ./rules/pane { Pane }

data Shelf { key name: Text, ids: List<Int> }

// The panes are already in the order of their marks, so each shelf is a stretch of them.
fn shelves_for(panes: [Pane]) -> List<Shelf> {
  var shelves = Map<Text, List<Int>>()
  for id, pane in panes {
    name = if pane.is_crossing() { "Crossings" } else { ordinal(pane.number(:across)) }
    shelves.get_or_insert(name, []).push(id)
  }

  shelves.map((name, ids) => Shelf { name, ids })
}

table ordinal(number: Int) -> Text {
  1    => "1st"
  2    => "2nd"
  3    => "3rd"
  else => "{number}th"
}

// A small screen has room for seven rows of shelves, with four panes to a row.
fn are_tall(shelves: [Shelf]) -> Bool { shelves.sum(shelf => shelf.ids.size.ceil_div(4)) > 7 }

var has_more_above = false
var has_more_below = false

fn look_for_more() {
  rack = document.get_element_by_id("rack") else return
  @has_more_above = rack.scroll_top > 1.0
  @has_more_below = F64(rack.scroll_height - rack.client_height) - rack.scroll_top > 1.0
}

fn watch_size(box: HTMLElement) { ResizeObserver(_ => look_for_more()).observe(box) }

pub view Rack() {
  <section
    id="rack"
    aria-label="Loose panes"
    tabindex="-1"
    class.receiving={hand.is_over_rack}
    class.finished={game.is_finished}
    class.scrolls={@has_more_above or @has_more_below}
    on.mount={watch_size(element)}
    on.scroll={look_for_more()}
  >
    if @has_more_above {
      <p class="more above" aria-hidden="true"><span>"More above"</span></p>
    }
    <Shelves/>
    if @has_more_below {
      <p class="more below" aria-hidden="true"><span>"More below"</span></p>
    }
  </section>
}

view Shelves() {
  live loose = game.table.loose()
  live shelves = shelves_for(game.table.panes)

  <div
    class="shelves"
    class.crowded={game.table.panes.size > 30}
    class.packed={game.table.panes.size > 53}
    class.tall={are_tall(@shelves)}
    on.mount={watch_size(element)}
  >
    for shelf in @shelves {
      <div
        class="shelf"
        class.crossings={shelf.name == "Crossings"}
        role="group"
        aria-label={shelf.name}
      >
        <span class="shelf-name" aria-hidden="true">{shelf.name}</span>
        <div class="slots">
          for id in shelf.ids {
            <div class="slot">
              if @loose.has(id) { <LoosePane id={id} pane={game.table.panes[id]}/> }
            </div>
          }
        </div>
      </div>
    }
  </div>
}

view LoosePane(id: Int, pane: Pane) {
  var pointers = gestures.Pointers.new()

  // The browser sends a click at the end of a drag too, even one that was called off.
  var was_dragged = false

  <button
    class="plain loose"
    class.lifted={hand.is_carrying_pane(id)}
    aria-label={pane.label()}
    on.pointerdown={
      @was_dragged = false
      if event.button != 0 { return }
      @pointers.press(event)
      hand.pick_up(:loose(id), event)
    }
    on.pointermove={
      if @pointers.move(event) is not none { hand.follow(event) }
      if hand.is_carrying_pane(id) { @was_dragged = true }
    }
    on.pointerup={
      @pointers.lift(event)
      _ = hand.let_go(event)
    }
    on.pointercancel={
      @pointers.cancel(event)
      hand.cancel()
    }
    on.click={if event.click_count == 0 or not @was_dragged { play.lay(id) }}
  >
    <svg viewBox="0 0 60 60" aria-hidden="true"><Glass pane={pane}/></svg>
  </button>
}
