// The page never drops the editor's work without a word.
import test_tabs { BrowserTab, css, open_tab }
import ./helpers { figures, note }

with test_tabs

const question = "Discard your edit?"
const notice = "Your saved chapter couldn't be read."

test "Escape asks before it discards a changed edit" {
  tab = open_tab("/")
  tab.click("Edit note 3")
  tab.type("Note", "Id. at 206.")
  tab.press("escape")
  expect tab.is_visible(question)
  tab.click("Keep editing")
  expect tab.value("Note") == "Id. at 206."
}

// Saves some work, damages what's stored, and returns that.
fn damage(tab: BrowserTab, change: fn(Text) -> Text) -> Text {
  tab.click("Remove note 1")
  damaged = change(tab.stored(:local, "desk") else panic("it's saved"))
  tab.store(:local, "desk", damaged)
  damaged
}

test "a save that can't be read is reported, and can be downloaded" {
  tab = open_tab("/")
  damaged = damage(tab, text => text[..text.size - 20])
  tab.reload()
  expect figures(tab) == "11 11 1 1 10" and tab.is_visible(notice)
  tab.click("Download it")
  expect tab.downloads()[0].text() == damaged
  tab.click("Dismiss this notice")
  expect not tab.is_visible(notice)
}
