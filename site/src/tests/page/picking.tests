// The editor picks a citation's words on the page.
import test_tabs { css, open_blank_tab, role }
import ../helpers/chapters { one_to_a_page }
import ../helpers/tabs { clean_table, figures, note, notes_shown, opened, paste_chapter, retype }

with test_tabs

const blackstone = "4 William Blackstone, Commentaries"

const commentaries: List<Text> = [
  "{blackstone} *223.",
  "Id. at *224.",
  "Terry v. Ohio, 392 U.S. 1, 21 (1968).",
  "Blackstone, supra note 1, at *226.",
  "Id.",
]

test "unread words are marked from their list, in one step that outlasts reloads and edits" {
  set_time_limit(120s)
  tab = opened(one_to_a_page(commentaries))
  tab.click("Mark “{blackstone} *223” in note 1")
  tab.click(css("#pinpoint button", text: "*223"))
  tab.type("Kind", "book")
  tab.type("Short name", "Blackstone")
  expect tab.texts(css(".preview > *"))
    == ["Its row, under Books", blackstone, "Its pinpoint is “*223”."]
  tab.click("Mark it")
  expect notes_shown(tab) == commentaries and tab.is_focused(css("#note-1"))
  expect tab.is_visible("Nothing is in doubt.") and tab.is_visible("Nothing is unread.")
  expect clean_table(tab)[3..] == ["Books", blackstone, "1, 2, 4, 5"]

  tab.click("Undo")
  expect tab.count(css(".queries li")) == 3 and tab.count(css(".unread li")) == 1
  tab.click("Redo")
  expect figures(tab) == "2 3 1 0 2"

  tab.reload()
  tab.click("Remove note 1")
  expect note(tab, 1) == "{blackstone} *224." and note(tab, 3) == commentaries[3]
  retype(tab, 1, "See {blackstone} *224.")
  expect clean_table(tab)[3..] == ["Books", blackstone, "2, 4, 5"]

  tab.click(role(:tab, "Clean copy"))
  tab.click("Download for Word")
  expect tab.downloads()[0].text().contains(`4 William Blackstone, {\i Commentaries}\tab 2, 4, 5`)
}

const parents = "Parents Involved in Cmty. Schs. v. Seattle Sch. Dist. No. 1, 551 U.S. 701"

test "a refusal says why, and a correction can be made by the keyboard alone" {
  tab = opened(one_to_a_page(["{parents}, 720 (2007).", "Id. at 748."]))
  tab.reload()
  tab.press_in("Mark a citation in note 1", "enter")
  for key in ["enter", "right", "right", "right", "right", "enter"] { tab.press(key) }
  expect tab.has_text(css(".preview"), "These words cut “Schs. v. Seattle")
  expect tab.is_disabled("Mark it")

  for key in ["home", "enter", "end", "enter", "tab", "tab", "end", "left", "space"] {
    tab.press(key)
  }

  expect tab.value("Kind") == "case"
    and tab.texts(css(".preview p"))
      == ["{parents} (2007)", "Its pinpoint is “720”. This corrects the source in every note."]
  tab.press_in("Short name", "enter")
  expect clean_table(tab) == ["Cases", "{parents} (2007)", "1, 2"]
}

test "a pinpoint can be cleared, and Escape changes nothing" {
  tab = opened(one_to_a_page(["So says Bracton—at 5.", "Id."]))
  tab.reload()
  tab.click("Mark a citation in note 1")
  expect tab.is_disabled("Mark it")
  tab.click(css("#citation button", text: "5."))
  tab.click(css("#citation button", text: "Bracton"))
  tab.click(css("#pinpoint button", text: "5."))
  expect tab.texts(css(".preview p"))[1] == "Its pinpoint is “5”."
  tab.click("No pinpoint")
  expect tab.texts(css(".preview p")) == ["Bracton—at 5", "No pinpoint."]
  tab.press("escape")
  expect tab.count(css("dialog")) == 0 and tab.is_disabled("Undo")
}

test "marking, naming and merging fit a phone, and take a finger" {
  set_time_limit(120s)
  tab = open_blank_tab()
  tab.add_touch_screen()
  tab.visit("/")
  tab.resize(360, 740)
  paste_chapter(tab, one_to_a_page(commentaries))
  tab.tap("Mark a citation in note 1")
  tab.tap(css("#pinpoint button", text: "*223"))
  expect not tab.overflows_horizontally(css("dialog")) and tab.bounding_box(css("dialog")).x >= 0.0
  tab.tap("Mark it")
  expect note(tab, 5) == "Id."

  tab.tap(role(:tab, "Authorities"))
  tab.tap("Name, refile or merge {blackstone}")
  tab.type("Merge with", "Terry")
  tab.tap(css("[role=option]"))
  expect not tab.overflows_horizontally(css("dialog")) and tab.is_visible("No, drop them")
}
