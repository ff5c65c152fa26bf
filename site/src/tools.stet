// The remark and the buttons below the table, and the tally beside it.
import icons { Icon }
import ./game
import ./messages
import ./play

pub view Tools() {
  live remark = messages.shown_remark(game.bench)
  live has_active_cell = game.bench.active_cell() is not none

  <div class="tools">
    <p class="remark" role="status" data-tone={@remark.tone.name}>
      <span>{@remark.text}</span>
    </p>
    <div class="buttons">
      <button
        disabled={not @has_active_cell}
        data-tip="Turn this run across or down"
        on.click={play.turn()}
      >
        <Icon name={icons.corner_right_down}/>"Turn"
      </button>
      <button
        disabled={not @has_active_cell}
        data-tip="Return this pane to the rack"
        on.click={play.put_back()}
      >
        <Icon name={icons.delete}/>"Put back"
      </button>
      <button
        disabled={game.table.laid.is_empty()}
        data-tip="Return every pane to the rack"
        on.click={play.clear_table()}
      >
        <Icon name={icons.eraser}/>"Clear"
      </button>
      <button disabled={not game.can_undo} on.click={game.undo()}>
        <Icon name={icons.undo_2}/>"Undo"
      </button>
      <button disabled={not game.can_redo} on.click={game.redo()}>
        <Icon name={icons.redo_2}/>"Redo"
      </button>
      <button class="primary" data-tip="Build on what you have right" on.click={play.take_hint()}>
        <Icon name={icons.lightbulb}/>"Hint"
      </button>
    </div>
  </div>
}

pub view Tally() {
  live loose = game.table.loose().size

  <section class="tally" aria-label="Progress">
    <p>
      <span>"{game.words_made.size} of {game.puzzle.word_count()} words"</span>
      <span>"{@loose.with_noun("pane", "panes")} loose"</span>
    </p>
    <ul>
      for i, word in game.words_made.map(run => run.text()).sorted() key i { <li>{word}</li> }
    </ul>
  </section>
}
