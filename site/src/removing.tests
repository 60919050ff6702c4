// One double click removes one thing.
import test_tabs { BrowserTab, css, open_tab, wait }
import ./helpers { note, paste_chapter }

with test_tabs

const three_notes = """
  [page 1]
  First words.[1] Second words.[2] Third words.[3]

  1. Katz v. United States, 389 U.S. 347, 351 (1967).
  2. Terry v. Ohio, 392 U.S. 1, 21 (1968).
  3. Id. at 22.
  """

fn opened() -> BrowserTab {
  tab = open_tab("/")
  paste_chapter(tab, three_notes)
  tab
}

// Each passage's words, with its note's number.
fn words(tab: BrowserTab) -> List<Text> { tab.texts(css(".words")) }

test "a double click on a note's Remove button leaves the passage's words" {
  tab = opened()
  tab.double_click("Remove note 2")
  expect words(tab) == ["First words.1", "Second words.", "Third words.2"]
  expect note(tab, 2) == "Terry v. Ohio, 392 U.S. 1, 22 (1968)."
  tab.click("Undo")
  expect tab.count(css(".note")) == 3

  tab.double_click("Remove note 2")
  wait(1s)
  tab.double_click("Remove “Second words.”")
  expect words(tab) == ["First words.1", "Third words.2"]
}

test "so does Enter, pressed twice" {
  tab = opened()
  tab.press_in("Remove note 2", "enter")
  tab.press("enter")
  expect words(tab) == ["First words.1", "Second words.", "Third words.2"]
  tab.click("Undo")
  expect tab.count(css(".note")) == 3
}
