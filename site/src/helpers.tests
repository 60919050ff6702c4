import test_tabs { BrowserTab, css }

// The text of the note with this number, as the workbench shows it.
pub fn note(tab: BrowserTab, number: Int) -> Text { tab.texts(css("#note-{number} .note-text"))[0] }

// The five figures along the top.
pub fn figures(tab: BrowserTab) -> Text { tab.texts(css(".stages b")).join(" ") }
