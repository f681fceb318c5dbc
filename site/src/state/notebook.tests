import test_tabs { BrowserTab, css, open_blank_tab, role, wait }
import ../steps { click, column, open_page, open_with, write }

with test_tabs

fn saved_titles(tab: BrowserTab) -> List<Text> {
  tab.click("My notepads")
  titles = tab.texts(role(:menuitemradio))
  tab.press("escape")
  titles
}

fn choose(tab: BrowserTab, menu: Str, item: Str) {
  tab.click(menu)
  click(tab, item)
}

test "an edit and a guess outlast a reload, and opening an example doesn't lose them" {
  tab = open_page()
  expect saved_titles(tab) == []
  write(tab, "# Mine\nA = a*")
  tab.type("Guess a formula", "1")
  tab.reload()
  wait(1s)
  expect tab.value("Definitions") == "# Mine\nA = a*" and tab.value("Guess a formula") == "1"

  choose(tab, "Examples", "Binary trees")
  expect column(tab, 2)[3] == "5" and saved_titles(tab) == ["Mine"]
  choose(tab, "My notepads", "Mine")
  expect column(tab, 2)[3] == "1" and tab.value("Guess a formula") == "1"
}

test "a new notepad is blank, however often it's asked for" {
  tab = open_with("# Mine\nA = a*")
  choose(tab, "My notepads", "New notepad")
  choose(tab, "My notepads", "New notepad")
  expect tab.is_focused("Definitions")
  expect saved_titles(tab) == ["My notepad", "Mine"] and column(tab, 2) == []
}

test "a deleted notepad can be brought back" {
  tab = open_with("# Mine\nA = a*")
  choose(tab, "My notepads", "Delete this notepad")
  expect saved_titles(tab) == [] and tab.value("Definitions").starts_with("# Binary trees")
  click(tab, "Undo")
  expect saved_titles(tab) == ["Mine"] and tab.value("Definitions") == "# Mine\nA = a*"
}

test "a notepad that can't be read doesn't open beside another's preview" {
  tab = open_with("# Broken\nA = (")
  choose(tab, "Examples", "Bushes")
  choose(tab, "My notepads", "Broken")
  expect tab.count(css(".problem")) == 1 and tab.count(css(".sequence")) == 0
}

test "two tabs keep each other's work" {
  one = open_with("# First\nA = a*")
  other = open_page()
  write(other, "# First\nA = b*")
  one.type("Guess a formula", "1")
  wait(1s)
  expect one.value("Definitions") == "# First\nA = b*" and other.value("Guess a formula") == "1"

  choose(other, "My notepads", "New notepad")
  write(other, "# Second")
  write(one, "# First again")
  expect saved_titles(one) == ["First again", "Second"] and other.value("Definitions") == "# Second"
}

test "Undo in one tab doesn't spoil what another has written since" {
  one = open_page()
  one.type("Definitions", "A = a")
  other = open_page()
  write(other, "B = b")
  for _ in 0..6 { one.press_in("Definitions", "ctrl+z") }
  wait(1s)
  expect [one.value("Definitions"), other.value("Definitions")] == ["B = b", "B = b"]
}

// The ways for a field to get a text that wasn't typed into it.
type Takeover = other_tab | example | deletion

test "Undo and Redo go back over what was typed here, and never past a text from elsewhere" {
  set_time_limit(300s)
  (field, takeover) =
    (each("Definitions", "Guess a formula", "Look up an object"), each(Takeover.all))
  tab = open_page()
  tab.type(field, "Tree = a")
  match takeover {
    :other_tab => open_page().type(field, "Tree = bb")
    :example => choose(tab, "Examples", "Binary trees")
    :deletion => choose(tab, "My notepads", "Delete this notepad")
  }

  wait(1s)
  given = tab.value(field)
  tab.press_in(field, "7")
  typed = tab.value(field)
  expect typed != given
  for _ in 0..11 { tab.press("ctrl+z") }
  expect tab.value(field) == given
  for _ in 0..11 { tab.press("ctrl+shift+z") }
  expect tab.value(field) == typed
}

test "the page still works when storage is full, and says that it couldn't save" {
  tab = open_blank_tab()
  tab.store(:local, "notepads", "not JSON")
  tab.set_storage_full(true)
  tab.visit("/")
  write(tab, "A = [2]*")
  expect column(tab, 2)[..3] == ["1", "0", "1"] and tab.is_visible("Couldn’t be saved")
}

test "the browser asks before a reload loses work that couldn't be saved" {
  tab = open_page()
  tab.set_storage_full(true)
  tab.type("Definitions", "A = a")
  wait(1s)
  tab.reload()
  expect tab.browser_messages() == ["Leave site?"]
}

test "a notepad that another tab has deleted isn't called saved, until an edit saves it again" {
  one = open_with("# Mine\nA = a")
  choose(open_page(), "My notepads", "Delete this notepad")
  expect saved_titles(one) == []
    and one.texts(css(".editor header small")) == ["Deleted in another tab"]
  write(one, "# Mine\nA = b")
  expect saved_titles(one) == ["Mine"]
    and one.texts(css(".editor header small")) == ["Saved in this browser"]
}

// What happens between writing a notepad and reloading.
type Sequel =
  | nothing
  | example_opened
  | room_made
  | edited_with_room
  | other_tab_saves
  | other_tab_deletes

test "what's called saved outlasts a reload, and the browser asks just when a reload loses work" {
  set_time_limit(300s)
  (is_full, sequel) = (each(false, true), each(Sequel.all))
  tab = open_with("# Draft")
  tab.set_storage_full(is_full)
  tab.type("Definitions", "# Mine")
  if sequel is not :nothing | :example_opened { tab.set_storage_full(false) }
  match sequel {
    :nothing | :room_made => {}
    :example_opened => choose(tab, "Examples", "Bushes")
    :edited_with_room => tab.type("Definitions", "# Mine\n")
    :other_tab_saves => choose(open_page(), "My notepads", "New notepad")
    :other_tab_deletes => choose(open_page(), "My notepads", "Delete this notepad")
  }

  tab.click("My notepads")
  is_called_saved = tab.is_visible("Saved in this browser")
  tab.reload()
  wait(1s)
  is_kept = saved_titles(tab).has("Mine")
  expect is_called_saved == is_kept
  is_meant_to_go = sequel == :other_tab_deletes and not is_full
  expect tab.browser_messages() == if is_kept or is_meant_to_go { [] } else { ["Leave site?"] }
}

test "someone who only looks at examples isn't asked, even if storage is full" {
  tab = open_page()
  tab.set_storage_full(true)
  choose(tab, "Examples", "Bushes")
  tab.reload()
  expect tab.browser_messages() == []
}
