// The work on every window, as the browser keeps it for all its tabs.
import storage
import ./rules/choice { Choice }
import ./rules/collection { Collection, Kept }
import ./rules/own { OwnWindow, WindowRefusal }
import ./rules/puzzle { Puzzle }
import ./rules/records { Record }
import ./rules/subjects { Subjects }
import ./rules/table { Table }
import ./rules/themes { Theme }

// `on.other_tab` runs as soon as another tab's save is taken in, even during `read_again`.
pub helper saved_work(on.other_tab) {
  live subjects = storage.slot("chapel", Subjects(), on.outside_change: on.other_tab())
  live collection = storage.slot("collection", Collection(), on.outside_change: on.other_tab())

  pub live own_windows = @collection.value.windows()

  pub fn record_of(choice: Choice) -> Record {
    match choice {
      :subject(theme) => @subjects.value.record_of(theme)
      :own(kept) => @collection.value.record_of(kept.window) else Record {}
    }
  }

  // This is none if the window has been removed.
  pub fn own_choice(id: Str) -> Choice? {
    :own(Kept { id, window: try @collection.value.find(id) })
  }

  pub fn update(choice: Choice, puzzle: Puzzle, table: Table, hints: u32) {
    match choice {
      :subject(theme) => @subjects.change(it => it.update(theme, puzzle, table, hints))
      :own(kept) => @collection.change(it => it.update(kept.id, table, hints))
    }
  }

  pub fn replace(theme: Theme, record: Record) { @subjects.change(it => it.replace(theme, record)) }

  pub fn keep(window: OwnWindow) -> Kept { @collection.change(it => it.keep(window)) }

  pub fn remove(id: Str) { @collection.change(it => it.remove(id)) }

  pub fn rename(id: Str, typed_title: Str) fails WindowRefusal {
    @collection.change(it => it.rename(id, typed_title))
  }

  pub fn read_again() {
    @subjects.read_again()
    @collection.read_again()
  }
}
