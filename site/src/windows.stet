// Where the player can go next, and how they keep, rename and remove windows of their own.
import ./bookmark
import ./game
import ./messages
import ./rules/own { OwnWindow, WindowRefusal }
import ./rules/themes { Theme }

// A first visit is noted once its help has been seen.
task note_return {
  if not bookmark.is_first_visit { bookmark.set(game.choice) }
}

pub fn is_restored(theme: Theme) -> Bool {
  game.saved.record_of(:subject(theme)).restored is not none
}

// The next subject along that isn't yet restored, going round to the first if need be.
pub live next_theme = Theme.all
  .filter(other => other != game.choice.theme() and not is_restored(other))
  .min_by(
    other => (Int(other) - Int(game.choice.theme() else Theme.all[0])).floor_mod(Theme.all.size)
  )

pub fn open_next_edition(theme: Theme) {
  record = game.saved.record_of(:subject(theme)).next_edition(theme)
  game.saved.replace(theme, record)
  game.start(:subject(theme), record)
}

pub fn keep_and_open(window: OwnWindow) {
  game.open(:own(game.saved.keep(window)))
  messages.report_link(none)
}

pub fn remove(id: Str) {
  game.saved.remove(id)
  game.follow_own_window()
}

pub fn rename(id: Str, typed_title: Str) fails WindowRefusal {
  game.saved.rename(id, typed_title)
  game.follow_own_window()
}
