// The chapel wall, where the player chooses a window and sees those that they've restored.
import icons { Icon }
import widgets/dialog
import ./game
import ./lancet { Lancet }
import ./maker { Maker }
import ./renamer { Renamer }
import ./rules/choice { Choice }
import ./rules/collection { Kept }
import ./rules/drawing { Drawing }
import ./rules/puzzle { Puzzle }
import ./rules/records { Record }
import ./rules/table { Table }
import ./rules/themes { Theme }
import ./panel { Panel }
import ./windows

pub view Chapel(on.close) {
  var is_making = false
  live restored = Theme.all.count(theme => windows.is_restored(theme))

  <Panel title="The chapel" is_wide={true} on.close={on.close()}>
    <div class="lead-in">
      <p class="count">"{@restored} of {Theme.all.size} windows restored"</p>
      <button on.click={@is_making = true}>
        <Icon name={icons.plus}/>"Make a window"
      </button>
    </div>
    <ul class="bays">
      for theme in Theme.all {
        <li><Bay choice={:subject(theme)} on.open={on.close()}/></li>
      }
    </ul>
    <h3 id="your-windows" tabindex="-1">"Your windows"</h3>
    if game.saved.own_windows.is_empty() {
      <p class="no-bays">"Windows that you make, or that are sent to you, hang here."</p>
    } else {
      <ul class="bays yours" aria-labelledby="your-windows">
        for kept in game.saved.own_windows {
          <OwnBay kept={kept} on.open={on.close()}/>
        }
      </ul>
    }
  </Panel>
  if @is_making {
    <Maker on.close={@is_making = false} on.made={on.close()}/>
  }
}

// The form belongs to the bay, so it goes too if another tab removes the window.
view OwnBay(kept: Kept, on.open) {
  var is_renaming = false

  <li>
    <Bay choice={:own(kept)} on.open={on.open()}/>
    <div class="upkeep">
      <button
        class="ghost small"
        aria-label="Rename {kept.window.title}"
        on.click={@is_renaming = true}
      >
        "Rename"
      </button>
      <button
        class="ghost small"
        aria-label="Remove {kept.window.title}"
        on.click={offer_to_remove(kept)}
      >
        "Remove"
      </button>
    </div>
    if @is_renaming { <Renamer kept={kept} on.close={@is_renaming = false}/> }
  </li>
}

action offer_to_remove(kept: Kept) {
  skip if running

  is_agreed = await dialog.confirm(
    "Remove “{kept.window.title}”?",
    detail: "Your work on it goes too.",
    accept: "Remove",
    decline: "Keep it",
    is_destructive: true,
  )

  if not is_agreed { return }
  windows.remove(kept.id)
  Window.focus("your-windows")
}

view Bay(choice: Choice, on.open) {
  live record = game.saved.record_of(choice)
  live glass = restored_window(@record)

  <button
    class="plain bay"
    class.lit={@glass is not none}
    aria-current={choice == game.choice}
    on.click={
      game.open(choice)
      on.open()
    }
  >
    <svg viewBox="0 -6 400 626" aria-hidden="true">
      <Lancet table={@glass} hue={lancet.ground_hue(choice)}/>
    </svg>
    <span>{choice.title()}</span>
    <small>{progress(choice, @record)}</small>
  </button>
}

fn restored_window(record: Record) -> Table? {
  puzzle = try Puzzle.of(Drawing.read(try record.restored))
  puzzle.original
}

fn progress(choice: Choice, record: Record) -> Text {
  if record.restored is not none { return "Restored" }
  if record.laid.is_empty() { return "{choice.word_count()} words" }
  "{record.laid.size.with_noun("pane", "panes")} laid"
}
