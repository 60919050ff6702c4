// The editor turns down repairs on the page.
import test_tabs { BrowserTab, css, open_blank_tab, open_tab, role }
import ../helpers/chapters { one_to_a_page }
import ../helpers/saves { saved_before_unread_words }
import ../helpers/tabs { authorities_shown, news, note, notes_shown, opened, paste_chapter, retype }

with test_tabs

const katz = "Katz v. United States, 389 U.S. 347"
const terry = "Terry v. Ohio, 392 U.S. 1, 21 (1968)."
const reich = "Charles A. Reich, The New Property, 73 Yale L.J. 733, 740 (1964)."
const repeated: List<Text> = ["{katz}, 351 (1967).", terry, "{katz}, 353 (1967).", "Id. at 354."]

fn kept(tab: BrowserTab) -> List<Text> { tab.texts(css(".kept .item")) }
fn repairs(tab: BrowserTab) -> List<Text> { tab.texts(css(".repairs .where")) }

test "a full citation is kept through Undo, a reload and a removal, until it's let go" {
  set_time_limit(120s)
  rows: List<Text> = ["{katz} (1967): 1 3 4", "Terry v. Ohio, 392 U.S. 1 (1968): 2"]
  tab = opened(one_to_a_page(repeated))
  expect note(tab, 3) == "Katz, 389 U.S. at 353." and kept(tab).is_empty()
  expect authorities_shown(tab) == rows
  tab.click("Keep the author's form in note 3")
  expect notes_shown(tab) == repeated and repairs(tab).is_empty()
  expect kept(tab) == ["Note 3 {katz}, 353 (1967)"]
    and news(tab) == "Form kept. 1 citation changed."
  expect authorities_shown(tab) == rows

  tab.click("Undo")
  expect repairs(tab) == ["Note 3"] and kept(tab).is_empty()
  tab.click("Redo")
  expect notes_shown(tab) == repeated

  tab.reload()
  tab.click("Remove note 2")
  expect note(tab, 2) == repeated[2] and authorities_shown(tab) == rows[..1]
  tab.click("Follow the house rules in note 2")
  expect note(tab, 2) == "Id. at 353."
    and kept(tab).is_empty()
    and authorities_shown(tab) == rows[..1]
  tab.click("Undo")
  expect note(tab, 2) == repeated[2]
}

test "a form is kept from its card, and the clean copy and the downloads follow it" {
  notes: List<Text> = [
    "{katz}, 361 (1967) (Harlan, J., concurring).",
    "Katz, 389 U.S. at 351.",
    "Id. at 352.",
  ]
  tab = opened(one_to_a_page(notes))
  expect note(tab, 2) == "Id. at 351 (majority opinion)."
  tab.click(css("#note-2 .mark"))
  tab.click(css(".source-card button", text: "Keep the author's form"))
  expect notes_shown(tab) == notes
  expect tab.texts(css(".source-card .why")) == ["In the author's form, as you've kept that."]

  tab.click(role(:tab, "Clean copy"))
  expect tab.texts(css(".footnotes p")) == ["1. {notes[0]}", "2. {notes[1]}", "3. {notes[2]}"]
  tab.click("Download as text")
  tab.click("Download for Word")
  expect tab.downloads()[0].text().contains("[^2]: Katz, 389 U.S. at 351.\n")
  expect tab.downloads()[1].text().contains(", 389 U.S. at 351")
  expect tab.downloads().all(file => not file.text().contains("majority"))
}

test "a kept supra takes the current note and name, and is then a repair too" {
  tab = opened(one_to_a_page([terry, reich, "Reich, supra note 2, at 741."]))
  expect note(tab, 3) == "Id. at 741."
  tab.click("Keep the author's form in note 3")
  expect note(tab, 3) == "Reich, supra note 2, at 741." and repairs(tab).is_empty()
  tab.click("Remove note 1")
  expect kept(tab) == ["Note 2 Reich, supra note 1, at 741"] and repairs(tab) == ["Note 2"]
  expect tab.count(css(".repairs .choose")) == 0

  tab.click(css(".kept .item"))
  expect tab.is_focused(css("#note-2 .mark"))
  tab.click("Name, refile or merge…")
  tab.type("Short name", "New Property")
  tab.click("Save")
  expect note(tab, 2) == "New Property, supra note 1, at 741."
}

test "a repair in the same form has no button, and retyping or a fresh paste ends a choice" {
  notes: List<Text> = [reich, terry, "Reich, supra note 2, at 741.", "Terry, supra note 2, at 22."]
  tab = opened(one_to_a_page(notes))
  expect notes_shown(tab)[2..] == ["Reich, supra note 1, at 741.", "Terry, 392 U.S. at 22."]
  expect repairs(tab) == ["Note 3", "Note 4"] and tab.count(css(".repairs .choose")) == 1
  tab.click(css("#note-3 .mark"))
  expect tab.texts(css(".source-card .actions button")) == ["Name, refile or merge…"]

  tab.click("Keep the author's form in note 4")
  expect note(tab, 4) == notes[3]
  retype(tab, 4, "See Terry, supra note 2, at 22.")
  expect note(tab, 4) == "See Terry, supra note 2, at 22."
  retype(tab, 4, "See Terry, supra note 2, at 23.")
  expect note(tab, 4) == "See Terry, 392 U.S. at 23." and kept(tab).is_empty()

  tab.click("Keep the author's form in note 4")
  expect note(tab, 4) == "See Terry, supra note 2, at 23."
  paste_chapter(tab, one_to_a_page(notes))
  expect note(tab, 4) == "Terry, 392 U.S. at 22." and kept(tab).is_empty()
}

test "the page says when a kept form can't be used, and why" {
  tab = opened(one_to_a_page([terry, "Id. at 22.", reich]))
  for _ in 0..3 {
    tab.click("Move note {if note(tab, 2) == reich { 3 } else { 2 }} later")
  }

  expect note(tab, 3) == "Terry, 392 U.S. at 22."
  tab.click("Keep the author's form in note 3")
  expect news(tab) == "Kept, but it can't be used here. No citation had to change."
  why = "The author's form is kept, but can't be used here, as"
  expect kept(tab) == [
    "Note 3 Terry, 392 U.S. at 22 {why} an id. wouldn't be sure to lead to this source and pinpoint.",
  ]

  tab.click("Remove note 2")
  expect kept(tab) == ["Note 2 Id. at 22"]
  tab.click("Remove note 1")
  tab.click(css(".kept .item"))
  expect note(tab, 1) == "Terry v. Ohio, 392 U.S. 1, 22 (1968)."
  expect tab.texts(css(".given-way")) == ["{why} a source's first appearance is always in full."]
}

test "keeping and letting go work by keyboard, and never drop the focus" {
  tab = opened(one_to_a_page(repeated + ["{katz}, 355 (1967)."]))
  tab.press_in("Keep the author's form in note 3", "enter")
  expect tab.is_focused(css(".repairs .item"))
  tab.press("tab")
  tab.press("space")
  expect kept(tab).size == 2 and tab.is_focused(css("[aria-label=Repairs]"))
  tab.press("ctrl+z")
  expect repairs(tab) == ["Note 5"]
  tab.press_in("Follow the house rules in note 3", "enter")
  expect repairs(tab) == ["Note 3", "Note 5"] and tab.is_focused(css("#kept"))

  tab.press_in(css("#note-3 .mark"), "enter")
  tab.press_in(css(".source-card button", text: "Keep the author's form"), "enter")
  expect tab.is_focused(css(".source-card button", text: "Follow the house rules"))
  tab.press("enter")
  expect kept(tab).is_empty()
  tab.press("enter")

  // As a first appearance, it's in full either way.
  tab.click("Remove note 1")
  expect kept(tab) == ["Note 2 {katz}, 353 (1967)"] and tab.count(css(".given-way")) == 0
  tab.press_in(css(".source-card button", text: "Follow the house rules"), "enter")
  expect kept(tab).is_empty() and tab.is_focused(css("#note-2 .mark"))
}

test "keeping and letting go fit a phone, and take a finger" {
  set_time_limit(120s)
  tab = open_blank_tab()
  tab.add_touch_screen()
  tab.visit("/")
  tab.resize(360, 740)
  paste_chapter(tab, one_to_a_page(repeated))
  tab.tap("Keep the author's form in note 3")
  expect notes_shown(tab) == repeated and not tab.overflows_horizontally(css("html"))
  tab.tap(css(".kept .item"))
  tab.tap(css(".source-card button", text: "Follow the house rules"))
  expect repairs(tab) == ["Note 3"] and not tab.overflows_horizontally(css("html"))
}

test "another tab sees what's kept" {
  (first, second) = (opened(one_to_a_page(repeated)), open_tab("/"))
  first.click("Keep the author's form in note 3")
  expect notes_shown(second) == repeated
  second.click("Follow the house rules in note 3")
  expect kept(first).is_empty()
}

test "an older save opens with nothing kept, and its repairs can be turned down" {
  tab = open_tab("/")
  tab.store(:local, "desk", saved_before_unread_words)
  tab.reload()
  expect note(tab, 6) == "Id. at 660." and kept(tab).is_empty()
  tab.type("Use it", "not_at_all")
  expect note(tab, 6) == "Mapp, 367 U.S. at 660."
  tab.click("Keep the author's form in note 6")
  expect note(tab, 6) == "Id. at 660."
}
