// Works the page and reads it back, for tests that open it.
import test_tabs { BrowserTab, css, open_tab, role }

// Two citations from the sample.
pub const warren = "Samuel D. Warren & Louis D. Brandeis, The Right to Privacy, 4 Harv. L. Rev. 193"
pub const smith = "Smith v. Maryland, 442 U.S. 735, 749 (1979)"

// The text of the note with this number, as the workbench shows it.
pub fn note(tab: BrowserTab, number: Int) -> Text { tab.texts(css("#note-{number} .note-text"))[0] }

pub fn notes_shown(tab: BrowserTab) -> List<Text> { tab.texts(css(".note-text")) }

// Each row of the Authorities screen, with its pages.
pub fn authorities_shown(tab: BrowserTab) -> List<Text> {
  tab.click(role(:tab, "Authorities"))
  names = tab.texts(css(".authorities .name"))
  pages = tab.texts(css(".authorities .pages"))
  tab.click(role(:tab, "Notes"))
  expect pages.size == names.size
  List.filled_by(names.size, i => "{names[i]}: {pages[i]}")
}

// The clean copy's table: each heading, and under it each authority and then its pages.
pub fn clean_table(tab: BrowserTab) -> List<Text> {
  tab.click(role(:tab, "Clean copy"))
  lines = tab.texts(css(".table-page :is(h3, dt, dd)"))
  tab.click(role(:tab, "Notes"))
  lines
}

// The five figures along the top.
pub fn figures(tab: BrowserTab) -> Text { tab.texts(css(".stages b")).join(" ") }

// What the page says of the last change.
pub fn news(tab: BrowserTab) -> Text {
  tab.texts(css(".toast")).join("|").cut_text("Undo it").0.cut_text("Redo it").0.trim()
}

pub fn paste_chapter(tab: BrowserTab, text: Str) {
  tab.click("Paste a chapter")
  tab.type("The chapter", text)
  tab.click("Trace it")
}

// A new tab, with this chapter pasted in.
pub fn opened(text: Str) -> BrowserTab {
  tab = open_tab("/")
  paste_chapter(tab, text)
  tab
}

pub fn retype(tab: BrowserTab, number: Int, text: Str) {
  tab.click("Edit note {number}")
  tab.type("Note", text)
  tab.click("Save")
}
