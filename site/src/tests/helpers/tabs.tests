import test_tabs { BrowserTab, css }

// Two citations from the sample.
pub const warren = "Samuel D. Warren & Louis D. Brandeis, The Right to Privacy, 4 Harv. L. Rev. 193"
pub const smith = "Smith v. Maryland, 442 U.S. 735, 749 (1979)"

// The text of the note with this number, as the workbench shows it.
pub fn note(tab: BrowserTab, number: Int) -> Text { tab.texts(css("#note-{number} .note-text"))[0] }

// The five figures along the top.
pub fn figures(tab: BrowserTab) -> Text { tab.texts(css(".stages b")).join(" ") }

// What the page says of the last change.
pub fn news(tab: BrowserTab) -> Text {
  tab.texts(css(".toast")).join("|").cut_text("Undo it").0.cut_text("Redo it").0.trim()
}

pub fn paste_chapter(tab: BrowserTab, text: Str) {
  tab.click("Paste a chapter")
  tab.type("The chapter", text)
  tab.click("Trace it")
}
