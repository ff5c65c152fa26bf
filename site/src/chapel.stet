// The chapel wall, where the player chooses a window and sees those that they've restored.
import ./game
import ./lancet { Lancet }
import ./rules/drawing { Drawing }
import ./rules/puzzle { Puzzle }
import ./rules/records { Record }
import ./rules/table { Table }
import ./rules/themes { Theme }
import ./panel { Panel }

pub view Chapel(on.close) {
  live restored = Theme.all.count(theme => game.record_of(theme).restored is not none)

  <Panel title="The chapel" is_wide={true} on.close={on.close()}>
    <p class="count">"{@restored} of {Theme.all.size} windows restored"</p>
    <ul class="bays">
      for theme in Theme.all {
        <li>
          <Bay
            theme={theme}
            record={game.record_of(theme)}
            on.choose={
              game.open(theme)
              on.close()
            }
          />
        </li>
      }
    </ul>
  </Panel>
}

view Bay(theme: Theme, record: Record, on.choose) {
  live glass = restored_window(record)

  <button
    class="plain bay"
    class.lit={@glass is not none}
    aria-current={theme == game.theme}
    on.click={on.choose()}
  >
    <svg viewBox="0 -6 400 626" aria-hidden="true">
      <Lancet table={@glass} hue={lancet.ground_hue(theme)}/>
    </svg>
    <span>{theme.title}</span>
    <small>{progress(theme, record)}</small>
  </button>
}

fn restored_window(record: Record) -> Table? {
  puzzle = try Puzzle.of(Drawing.read(try record.restored))
  puzzle.original
}

fn progress(theme: Theme, record: Record) -> Text {
  if record.restored is not none { return "Restored" }
  if record.laid.is_empty() { return "{theme.word_count} words" }
  "{record.laid.size.with_noun("pane", "panes")} laid"
}
