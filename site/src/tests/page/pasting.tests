import test_tabs { css, open_tab }
import ../helpers/tabs { figures, news, note, opened, paste_chapter }

with test_tabs

const chapter = """
  [page 7]
  One.[31] Two.[32]
  31. Terry v. Ohio, 392 U.S. 1, 21 (1968).
  32. Id.
  """

test "a pasted chapter replaces the sample, keeps its own numbers, and can be undone" {
  tab = open_tab("/")
  tab.click(css("#note-1 .mark"))
  paste_chapter(tab, chapter)
  expect note(tab, 32) == "Id." and figures(tab) == "1 1 1 0 1"
  expect news(tab) == "Chapter traced." and tab.count(css(".reworded, .source-card")) == 0
  tab.click("Undo")
  expect figures(tab) == "11 11 1 1 10" and news(tab) == "Undone."
}

test "the dialog says how the text will be read, and won't take what it can't read" {
  tab = open_tab("/")
  tab.click("Paste a chapter")
  expect tab.is_disabled("Trace it")
  tab.type("The chapter", "1. A.\n\n1. B.")
  expect tab.is_visible("Lines 1 and 3 both begin a note 1.") and tab.is_disabled("Trace it")
  tab.type("The chapter", "1. A.\n2. B.")
  expect tab.texts(css(".verdict p")) == [
    "2 notes on 1 page. This replaces the chapter that's open.",
    "There are no page marks such as [page 41], so it's all taken as page 1.",
  ]
}

test "closing the dialog changes nothing, and keeps what was pasted" {
  tab = open_tab("/")
  tab.click("Paste a chapter")
  tab.type("The chapter", chapter)
  expect tab.is_disabled("Fill in the sample")
  tab.press("escape")
  expect figures(tab) == "11 11 1 1 10"
  tab.click("Paste a chapter")
  expect tab.value("The chapter") == chapter
}

test "a text file can be dropped in, and any other is refused" {
  tab = open_tab("/")
  tab.add_file("chapter.docx", "application/zip", [0x50, 0x4b, 0xff, 0xfe])
  tab.add_file("chapter.txt", "text/plain", chapter.bytes)
  tab.click("Paste a chapter")
  tab.drop_files("The chapter", ["chapter.docx"])
  expect tab.is_visible("chapter.docx isn't plain text. Copy its text and paste it here.")
  tab.drop_files("The chapter", ["chapter.txt"])
  expect tab.value("The chapter") == chapter and tab.count(css(".verdict .danger")) == 0
}

test "a chapter that cites nothing, or has been emptied, still has something to say" {
  tab = opened("1. Thanks to all.")
  tab.click("Remove note 1")
  expect figures(tab) == "0 0 0 0 0"
  tab.click("Clean copy")
  expect tab.is_visible("The chapter cites no authorities.")
}

test "a long chapter is traced, down to the query at its end" {
  set_time_limit(300s)
  var text = ""
  for page in 1..=25 {
    first = page * 4 - 3
    text.add(
      "[page {page}]\n{first}. Abel v. Ohio, {page} U.S. 1 (1990).\n{first + 1}. Id. at 2.\n"
    )
    text.add("{first + 2}. Id.\n{first + 3}. Abel, 1 U.S. at 3.\n")
  }

  tab = opened("{text}101. Aside.\n102. Id.")
  expect figures(tab) == "25 75 25 1 25"
  tab.click(css(".queries button"))
  expect tab.is_focused(css("#note-102 .mark"))
}

test "a chapter that cites a firm such as Smith and Co. is traced" {
  tab = opened("1. See Smith and Co. et al., Report, 5 Yale L.J. 7 (1990).\n2. Id. at 9.")
  expect note(tab, 1) == "See Smith and Co. et al., Report, 5 Yale L.J. 7 (1990)."

  // Words that "and" links to a citation count as another source.
  expect note(tab, 2) == "[query: Id. at 9]."
}
