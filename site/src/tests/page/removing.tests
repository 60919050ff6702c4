// One double click removes one thing.
import test_tabs { BrowserTab, css, role, wait }
import ../helpers/tabs { note, opened }

with test_tabs

const three_notes = """
  [page 1]
  First words.[1] Second words.[2] Third words.[3]

  1. Katz v. United States, 389 U.S. 347, 351 (1967).
  2. Terry v. Ohio, 392 U.S. 1, 21 (1968).
  3. Id. at 22.
  """

// Each passage's words, with its note's number.
fn words(tab: BrowserTab) -> List<Text> { tab.texts(css(".words")) }

test "a double click on a note's Remove button leaves the passage's words" {
  tab = opened(three_notes)
  tab.double_click("Remove note 2")
  expect words(tab) == ["First words.1", "Second words.", "Third words.2"]
  expect note(tab, 2) == "Terry v. Ohio, 392 U.S. 1, 22 (1968)."
  tab.click("Undo")
  expect tab.count(css(".note")) == 3

  tab.double_click("Remove note 2")
  wait(1s)
  tab.double_click(role(:button, "Remove “Second words.”"))
  expect words(tab) == ["First words.1", "Third words.2"]
}

test "so does Enter, pressed twice" {
  tab = opened(three_notes)
  tab.press_in("Remove note 2", "enter")
  tab.press("enter")
  expect words(tab) == ["First words.1", "Second words.", "Third words.2"]
  tab.click("Undo")
  expect tab.count(css(".note")) == 3
}

// Its Remove buttons are for notes with words, for words alone, and for notes alone.
const mixed = """
  [page 1]

  First words.[1][2][3]

  Second words.

  Third words.

  Last words.[4]

  1. Katz v. United States, 389 U.S. 347, 351 (1967).
  2. Id. at 352.
  3. Id. at 353.
  4. Id. at 354.
  """

fn things(tab: BrowserTab) -> Int { tab.count(css(".note, .words")) }

fn remove_buttons(tab: BrowserTab) -> List<Text> {
  List.filled_by(tab.count(css(".passage")), i => {
    css(".passages > :nth-child({i + 1}) [aria-label^='Remove']")
  })
}

type Twice = click | enter | slow_enter | space | held_enter

fn press_twice(tab: BrowserTab, button: Str, how: Twice) {
  if how == :click { return tab.double_click(button) }
  tab.focus(button)
  if how == :held_enter {
    tab.key_down("enter")
    wait(600ms)
    tab.key_repeat("enter")
    return tab.key_up("enter")
  }

  key = if how == :space { "space" } else { "enter" }
  tab.press(key)
  if how == :slow_enter { wait(400ms) }
  tab.press(key)
}

test "any Remove button that's pressed twice removes one thing, in one step" {
  set_time_limit(300s)
  how = each(Twice.click, Twice.enter, Twice.slow_enter, Twice.space, Twice.held_enter)
  tab = opened(mixed)
  all = things(tab)
  expect remove_buttons(tab).size == 6
  for button in remove_buttons(tab) {
    press_twice(tab, button, how)
    expect things(tab) == all - 1
    tab.click("Undo")
    expect things(tab) == all
  }
}

test "the words can be removed afterwards, by pointer or keyboard" {
  is_by_key = each(false, true)
  tab = opened(three_notes)
  for label in ["Remove note 2", "Remove “Second words.”"] {
    button = role(:button, label)
    if is_by_key { tab.press_in(button, "enter") } else { tab.click(button) }
    wait(600ms)
  }

  expect words(tab) == ["First words.1", "Third words.2"]
}
