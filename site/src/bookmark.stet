// Which window the player was last in, so that the page can open it again.
import storage
import ./rules/choice { Choice }
import ./rules/themes { Theme }
import ./saves { saved_work }

live last_theme = storage.slot("theme", "")

// The id of the player's own window that was last opened, which is empty if a subject's was. A
// tab also keeps its own, so that a reload doesn't take it to a window that another tab has opened.
live last_own = storage.slot("last_own", "")
live own_in_tab = storage.slot("own_in_tab", "", area: :session, shows_notice: false)

pub live is_first_visit = @last_theme.found is none and @last_own.found is none

pub fn last_choice(saved: saved_work) -> Choice {
  id = @own_in_tab.found else @last_own.value
  if id.is_empty() {
    return :subject(Theme.from_name(@last_theme.value) else :pets)
  }

  saved.own_choice(id) else :subject(:pets)
}

pub fn set(choice: Choice) {
  if choice is :subject(theme) { @last_theme.set(theme.name) }
  id = if choice is :own(kept) { kept.id } else { "" }
  @last_own.set(id)
  @own_in_tab.set(id)
}
