import test_tabs { BrowserTab, css, open_tab, wait }
import ./player {
  choose_window, finish_by_hints, make_window, open_orchard, open_window, own_bays, place,
  press_keys, remove_window, rename_window, title_of,
}

with test_tabs

const party = "Zoë's <b>party</b> & 100%"
const party_link = "/#{links.code_for(party, "....C/..TEA/....K/SCONE")}"
const no_window = "This link doesn't hold a window."

// Copies the link, and gives its address on this site.
fn copy_from(tab: BrowserTab) -> Text {
  tab.click("Copy link")
  wait(1s)
  (site, code) = (tab.copied() else panic("nothing was copied")).cut_text("/#")
  expect site.starts_with("http")
  "/#{code else panic("it has no code")}"
}

// Opens an address in a browser that has never seen the page.
fn receive(address: Str) -> BrowserTab {
  tab = open_tab(address, browser: "friend")
  expect tab.is_visible("The drawing is lost")
  tab.click("To the light table")
  tab
}

// Each pane that's laid, and where.
fn table_in(tab: BrowserTab) -> List<Text> {
  List.filled_by(tab.count(css(".pane")), k => {
    pane = css(":nth-child({k + 1} of .pane)")
    "{tab.attribute(pane, "aria-label") else ""} at {tab.attribute(pane, "data-cell") else ""}"
  })
}

test "a link opens the same title and panes with none of the work, and gives the same hints" {
  set_time_limit(120s)
  sender = open_orchard()
  make_window(sender, party, "tea cake scone")
  panes = sender.texts(css(".loose"))
  press_keys(sender, "? ?")
  link = copy_from(sender)
  expect sender.texts(css(".remark")) == ["Link copied."]
  expect not ["tea", "cake", "scone"].any(word => link.lower_ascii().contains(word))

  friend = receive(link)
  expect title_of(friend) == party and friend.texts(css(".loose")) == panes and panes.size == 10
  press_keys(friend, "? ?")
  expect table_in(friend) == table_in(sender) and table_in(friend).size == 3
  expect copy_from(friend) == link
}

test "a link that's opened again resumes its window, and a reload doesn't open it again" {
  set_time_limit(120s)
  tab = receive(party_link)
  press_keys(tab, "? ?")
  tab.visit(party_link)
  expect tab.address() == "/" and tab.count(css(".pane")) == 3
  expect own_bays(tab) == ["{party}: 3 panes laid"]
  choose_window(tab, "The Orchard")
  tab.reload()
  expect title_of(tab) == "The Orchard"
  tab.visit(party_link)
  tab.reload()
  expect title_of(tab) == party and tab.count(css(".pane")) == 3
}

test "a link that's opened in another tab doesn't move this one, even at a reload" {
  (first, second) = (open_orchard(), open_tab(party_link))
  for tab in [first, second] { tab.reload() }
  expect [first, second].map(title_of) == ["The Orchard", party]
}

test "word of a copied link replaces a refusal, and gives way at the next key" {
  tab = open_window(:pets)
  press_keys(tab, "z")
  expect tab.texts(css(".remark")) == ["There's no loose Z."]
  _ = copy_from(tab)
  expect tab.texts(css(".remark")) == ["Link copied."]
  press_keys(tab, "p")
  expect tab.texts(css(".remark")) == ["P is letter 1 of its word."]
}

test "a damaged link says so, and play goes on" {
  set_time_limit(120s)
  tab = open_orchard()
  press_keys(tab, "p e a r")
  (start, end) = (party_link[..party_link.size - 5], party_link[party_link.size - 4..])
  for link in [start, "{start}x{end}", "{start}%{end}"] {
    tab.visit(link)
    expect tab.texts(css(".remark")) == [no_window]
    expect place(tab, "R4") == "3,0" and title_of(tab) == "The Orchard" and own_bays(tab) == []
    tab.reload()
    expect not tab.is_visible(no_window)
  }
}

test "a finished window can be sent, and says what came of a link" {
  set_time_limit(120s)
  tab = receive(party_link)
  finish_by_hints(tab)
  expect tab.texts(css(".plaque .news")) == [""]
  expect copy_from(tab) == party_link and tab.texts(css(".plaque .news")) == ["Link copied."]
  tab.visit("/#cut")
  wait(3s)
  expect tab.texts(css(".plaque .news")) == [no_window]
}

test "a subject's window arrives as one of your own, and leaves your game on that subject alone" {
  set_time_limit(120s)
  link = copy_from(open_window(:harbor))
  friend = receive("/")
  choose_window(friend, "The Harbor")
  press_keys(friend, "s h i p")
  friend.visit(link)
  expect friend.texts(css(".tally span")) == ["0 of 6 words", "19 panes loose"]
  finish_by_hints(friend)
  expect own_bays(friend) == ["The Harbor: Restored"]
  friend.click("Chapel")
  expect friend.texts(css(".count")) == ["0 of 12 windows restored"]
  friend.click(css(".bays:not(.yours) .bay", showing: "The Harbor"))
  expect friend.texts(css(".tally li")) == ["SHIP"]
}

test "a subject's window that has never been saved gives the same hints as its link" {
  set_time_limit(120s)
  sender = open_window(:kitchen)
  friend = receive(copy_from(sender))
  for tab in [sender, friend] { press_keys(tab, "? ? ? ? ? ? ? ? ? ?") }
  expect table_in(friend) == table_in(sender)
}

test "removing a window takes both its tabs to Pets, and nothing but its link brings it back" {
  set_time_limit(120s)
  (first, second) = (receive(party_link), open_tab(party_link, browser: "friend"))
  press_keys(first, "s")
  first.click("Chapel")
  remove_window(first, party, answer: "Keep it")
  expect [first, second].all(tab => title_of(tab) == party and tab.count(css(".pane")) == 1)
  remove_window(first, party)
  expect [first, second].map(title_of) == ["Pets", "Pets"]
  press_keys(second, "p")
  for tab in [first, second] {
    tab.reload()
    expect title_of(tab) == "Pets" and own_bays(tab) == [] and place(tab, "P1") == "0,0"
  }

  second.visit(party_link)
  expect own_bays(first) == ["{party}: 3 words"]
}

test "a link opens the title that it was copied with, whatever the window is renamed" {
  set_time_limit(120s)
  sender = open_orchard()
  make_window(sender, "Tae", "tea cake scone")
  panes = sender.texts(css(".loose"))
  press_keys(sender, "?")
  earlier = copy_from(sender)
  sender.click("Chapel")
  rename_window(sender, "Tae", "Tea")
  sender.click("Close")
  later = copy_from(sender)

  friend = receive(earlier)
  expect title_of(friend) == "Tae" and friend.texts(css(".loose")) == panes and panes.size == 10
  friend.visit(later)
  expect title_of(friend) == "Tea" and friend.texts(css(".loose")) == panes

  sender.visit(earlier)
  sender.reload()
  expect title_of(sender) == "Tae" and sender.count(css(".pane")) == 0
  sender.visit(later)
  expect title_of(sender) == "Tea" and own_bays(sender) == ["Tae: 3 words", "Tea: 2 panes laid"]
}

test "a window that was sent can be renamed, or left with a title that no form could type" {
  set_time_limit(120s)
  tab = receive("/#{links.code_for("Two\nlines", "CAT/..O/..P")}")
  saved = tab.stored(:local, "collection")
  tab.click("Chapel")
  tab.click(css(".upkeep button", text: "Rename"))
  tab.click("Rename it")
  expect tab.count(css("form")) == 0 and tab.stored(:local, "collection") == saved
  tab.click(css(".upkeep button", text: "Rename"))
  tab.type("Title", "One line")
  tab.click("Rename it")
  expect title_of(tab) == "One line"
}

type LockedCopier {}

LockedCopier is Copier {
  fn put(self, _text: Str) -> Copier.put { :refused }
}

test "the link is shown if the browser won't copy it" with Copier = LockedCopier {} {
  tab = receive(party_link)
  Copier.put.answer_next(:copied)
  tab.click("Copy link")
  wait(1s)
  expect tab.texts(css(".remark")) == ["Link copied."]
  tab.click("Copy link")
  wait(1s)
  expect tab.value("Link").ends_with(party_link) and tab.is_focused("Link")
  expect tab.texts(css(".remark")) != ["Link copied."]
}
