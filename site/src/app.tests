import test_tabs { BrowserTab, css, open_tab, role }
import ./helpers { figures, news, note }

with test_tabs

test "the page opens on the sample, traced" {
  tab = open_tab("/")
  expect tab.texts(css(".folio")) == ["Page 41", "Page 42", "Page 43", "Page 44"]
  expect tab.texts(css(".stages li")) == [
    "11 full citations found",
    "11 short forms traced",
    "1 pinpoint carried forward",
    "1 query for you",
    "10 authorities indexed",
  ]
  expect note(tab, 3) == "Id. at 205."
  expect note(tab, 11) == "[query: Id. at 749] (Marshall, J., dissenting)."
}

const warren = "Samuel D. Warren & Louis D. Brandeis, The Right to Privacy, 4 Harv. L. Rev. 193"

test "moving a note repairs the shorthand around it, and can be undone" {
  tab = open_tab("/")
  tab.click("Move note 3 later")
  expect note(tab, 3) == "U.S. Const. amend. IV."
  expect note(tab, 4) == "Warren & Brandeis, supra note 1, at 205."
  expect news(tab) == "Passage moved. 1 citation changed."
  expect tab.texts(css(".reworded")) == ["Warren & Brandeis, supra note 1, at 205"]

  tab.click("Undo")
  expect note(tab, 3) == "Id. at 205." and tab.is_disabled("Undo")
  tab.press("ctrl+shift+z")
  expect note(tab, 3) == "U.S. Const. amend. IV." and tab.is_disabled("Redo")
}

test "a note can be moved again and again from the keyboard, onto the next page" {
  tab = open_tab("/")
  tab.press_in("Move note 5 later", "enter")
  tab.press("enter")
  tab.press("enter")
  expect tab.texts(css("#page-42 .note-number")).first() == "6"
  expect note(tab, 7).starts_with("Olmstead, 277 U.S. at 464")
  expect tab.is_focused("Move note 7 later")
}

test "only the latest change has a toast, whose button takes it back" {
  tab = open_tab("/")
  tab.click("Remove note 19")
  tab.click("Move note 3 later")
  expect tab.count(css(".toast")) == 1
  tab.click("Undo it")
  expect note(tab, 3) == "Id. at 205." and tab.count(css(".note")) == 18
  expect news(tab) == "Undone. 1 citation changed."
  tab.click("Redo it")
  expect note(tab, 3) == "U.S. Const. amend. IV."
}

test "the first passage can't go earlier, nor the last later" {
  tab = open_tab("/")
  tab.click("Move “The Right to Be Let Alone” earlier")
  tab.click("Move note 19 later")
  expect tab.is_disabled("Undo")
}

test "removing a full citation promotes the next, with the page that it carried" {
  tab = open_tab("/")
  tab.click("Remove note 1")
  expect note(tab, 1) == "{warren}, 195 (1890)."
  expect note(tab, 6).ends_with("see supra notes 4–5.")
  expect news(tab) == "Note removed. 3 citations changed."
  expect note(tab, 13).ends_with("Westin, supra note 8, at 7.")
  expect tab.has_text(css("#page-41"), "whispered in the closet")
}

test "a passage is dragged to another page" {
  tab = open_tab("/")
  tab.resize(1280, 2400)
  tab.drag("Move note 8", "Move note 1")
  expect note(tab, 1) == "Katz v. United States, 389 U.S. 347, 361 (1967) (Harlan, J., concurring)."
  expect tab.count(css("#page-41 .note")) == 7
}

// The notes that have a knot in this ink, with a star on those that give the source in full.
fn knots(tab: BrowserTab, ink: Int) -> Text {
  var found = List<Text>()
  for number in 1..=19 {
    strand = ".passage:has(#note-{number}) .strand[data-ink='{ink}']"
    if tab.count(css("{strand} .knot-full")) > 0 { found.push("{number}*") }
    if tab.count(css("{strand} .knot-short")) > 0 { found.push("{number}") }
  }

  found.join(" ")
}

test "a thread has a knot at each note that cites its source, and ends with the last" {
  tab = open_tab("/")
  expect knots(tab, 0) == "1* 2 3 6 19"
  expect knots(tab, 2) == "5* 6 17*"
  expect tab.count(css(".passage .strand.down[data-ink='2']")) == 12
  expect tab.count(css(".page-head .strand[data-ink='2']")) == 3
  tab.click("Move note 2 earlier")
  tab.click("Move note 3 later")
  expect knots(tab, 0) == "1* 2 4 6 19"
}

test "a reference opens a card that traces it, and leads to the other notes that cite it" {
  tab = open_tab("/")
  tab.click(css("#note-2 .mark"))
  expect tab.texts(css(".source-card :is(.authority, .why, .how)")) == [
    "{warren}, 195 (1890)",
    "Shortened, as the same source, and no other, is cited just before.",
    "Traced, with the pinpoint 195 carried forward: “Id.”",
  ]
  expect tab.texts(css(".trail button")) == ["1", "2", "3", "6", "19"]

  tab.click("Go to note 19")
  expect tab.texts(css("#note-19 .why")) == ["Shortened, as it's given in full in note 1."]
  expect tab.count(css(".source-card")) == 1
  tab.press("enter")
  expect tab.count(css(".source-card")) == 0
}

test "removing the note whose card is open leaves nothing dimmed" {
  tab = open_tab("/")
  tab.click(css("#note-2 .mark"))
  expect tab.count(css(".strand.faint")) > 0
  tab.click("Remove note 2")
  expect tab.count(css(".strand.faint")) == 0
}

const smith = "Smith v. Maryland, 442 U.S. 735, 749 (1979)"

test "an id. after two cases is queried, and stays so until it's answered" {
  tab = open_tab("/")
  expect tab.texts(css(".queries li")) == ["Note 11 Id. at 749"]
  expect tab.texts(css(".choice")) == [smith, "United States v. Miller, 425 U.S. 435, 749 (1976)"]

  // It now follows one source, but that isn't what the author meant by it.
  tab.click("Move note 11 earlier")
  expect note(tab, 10) == "[query: Id. at 749] (Marshall, J., dissenting)."
  tab.click(smith)
  expect note(tab, 10) == "{smith} (Marshall, J., dissenting)."
  expect note(tab, 11).ends_with("; Smith, 442 U.S. at 743–44.")
  expect figures(tab) == "11 12 1 0 10" and tab.is_visible("Nothing is in doubt.")

  tab.click("Undo")
  expect figures(tab) == "11 11 1 1 10"
}

test "a query is brought into view from the list" {
  tab = open_tab("/")
  expect tab.bounding_box(css(".query-card")).y > 800.0
  tab.click(css(".queries button"))
  expect 60.0 < tab.bounding_box(css(".query-card")).y < 600.0
}

test "a query can be answered with any other source" {
  tab = open_tab("/")
  tab.click("Another source…")
  tab.click(role(:menuitem, "Alan F. Westin, Privacy and Freedom (1967)"))
  expect note(tab, 11) == "Westin, supra note 9, at 749 (Marshall, J., dissenting)."
}

test "a reference to notes that have all been removed becomes a query" {
  tab = open_tab("/")
  tab.click("Remove note 5")
  expect note(tab, 6).ends_with("see supra note 5.")
  tab.click("Remove note 5")
  expect note(tab, 5).ends_with("see [query: supra notes 5–6].")
  expect tab.texts(css(".queries li")) == ["Note 5 supra notes 5–6", "Note 9 Id. at 749"]
}

test "the repairs are the citations that no longer read as the author wrote them" {
  tab = open_tab("/")
  expect tab.texts(css(".repairs li")) == [
    "Note 14 Westin, supra note 7, at 7 Westin, supra note 9, at 7",
    "Note 16 Carpenter, 585 U.S. at 316 Id. at 316",
    "Note 17 Olmstead, 277 U.S. at 474 Olmstead v. United States, 277 U.S. 438, 474 (1928)",
  ]
  tab.click("Move note 3 later")
  expect tab.texts(css(".repairs del"))[0] == "Id. at 205"
  expect tab.texts(css(".repairs ins"))[0] == "Warren & Brandeis, supra note 1, at 205"
  tab.click(css(".repairs li:first-child button"))
  expect tab.count(css("#note-4 .source-card")) == 1
}

test "each house rule rewrites the shorthand" {
  tab = open_tab("/")
  tab.type("Same source", "ibid")
  expect note(tab, 2) == "Ibid." and news(tab) == "House rule changed. 5 citations changed."
  tab.type("Use it", "not_at_all")
  expect note(tab, 2) == "Warren & Brandeis, supra note 1, at 195."
  tab.type("Short cases", "supra")
  expect note(tab, 8).starts_with("Katz, supra note 7, at 361")
  tab.click("Give a case in full again after five notes")
  expect note(tab, 17).starts_with("Olmstead, supra note 5, at 474")

  for _ in 0..4 { tab.click("Undo") }
  expect tab.value("Same source") == "id"
    and tab.is_checked("Give a case in full again after five notes")
}

test "the house can keep an id. from opening a page" {
  tab = open_tab("/")
  tab.click("Move note 16 later")
  expect note(tab, 16) == "Id. at 316."
  tab.click("Id. may refer to an earlier page")
  expect note(tab, 16) == "Carpenter, 585 U.S. at 316."
}

// The pages that the table lists for each authority, in its order.
fn indexed(tab: BrowserTab) -> List<Text> {
  tab.click(role(:tab, "Authorities"))
  names = tab.texts(css(".authorities .name"))
  pages = tab.texts(css(".authorities .pages"))
  tab.click(role(:tab, "Notes"))
  List.filled_by(names.size, i => "{names[i].cut(',').0}: {pages[i]}")
}

test "the table lists each authority with every page that relies on it" {
  tab = open_tab("/")
  expect indexed(tab) == [
    "Carpenter v. United States: 43 44",
    "Katz v. United States: 42 44",
    "Olmstead v. United States: 41 44",
    "Smith v. Maryland: 42",
    "United States v. Miller: 42",
    "U.S. Const. amend. IV: 41",
    "18 U.S.C. § 2703 (2018): 43",
    "Alan F. Westin: 42 43",
    "Orin S. Kerr: 43",
    "Samuel D. Warren & Louis D. Brandeis: 41 44",
  ]
}

test "the table follows moves and removals, and counts a query only once it's answered" {
  tab = open_tab("/")
  tab.click("Move note 11 later")
  expect indexed(tab)[3] == "Smith v. Maryland: 42"
  tab.click(smith)
  expect indexed(tab)[3] == "Smith v. Maryland: 42 43"
  tab.click("Remove note 10")
  expect indexed(tab)[3..5] == ["Smith v. Maryland: 43", "U.S. Const. amend. IV: 41"]
}

test "the table can be searched, and a page leads to its note" {
  tab = open_tab("/")
  tab.click(role(:tab, "Authorities"))
  expect tab.has_text(css(".caution"), "1 query is still open.")
  tab.type("Search the authorities", "warren")
  expect tab.texts(css("tbody td"))[1..3] == ["Article", "5"]
  tab.click("44")
  expect tab.count(css("#note-19 .source-card")) == 1 and tab.is_focused(css("#note-19 .mark"))
}

test "the clean copy sets each page with its own notes, and ends with the table" {
  tab = open_tab("/")
  tab.click("Move note 16 later")
  tab.click(role(:tab, "Clean copy"))
  expect tab.texts(css("#proof-44 .footnotes p"))[..2] == [
    "16. Id. at 316.",
    "17. Olmstead v. United States, 277 U.S. 438, 474 (1928) (Brandeis, J., dissenting).",
  ]
  expect tab.texts(css("#proof-44 .body p"))[0] == "The Court called its decision a narrow one.16"
  expect tab.texts(css(".flagged")) == ["[query: Id. at 749]"]
  expect tab.texts(css(".table-page h3"))
    == ["Cases", "Constitutional provisions", "Statutes and rules", "Books", "Articles"]
  expect tab.texts(css(".table-page dd"))
    == ["43, 44", "42, 44", "41, 44", "42", "42", "41", "43", "42, 43", "43", "41, 44"]
}

test "the chapter and the table can be copied, and the chapter downloaded" {
  tab = open_tab("/")
  tab.click("Remove note 1")
  tab.click(role(:tab, "Clean copy"))
  tab.click("Copy the table")
  expect (tab.copied() else "").ends_with("{warren} (1890)\t41, 44\n")
  tab.click("Copy the chapter")
  expect (tab.copied() else "").contains("[^1]: {warren}, 195 (1890).\n[^2]: Id. at 205.\n")
  tab.click("Download as text")
  expect tab.downloads()[0].text() == tab.copied()
  tab.click("Download for Word")
  expect tab.downloads()[1].name == "chapter.rtf"
  expect tab.downloads()[1].text().count(`\footnote`) == 18
}

test "the warning on the output leads to the query, and goes once it's answered" {
  tab = open_tab("/")
  tab.click(role(:tab, "Clean copy"))
  tab.click("Go to the query in note 11")
  tab.click(smith)
  tab.click(role(:tab, "Clean copy"))
  expect tab.count(css(".caution")) == 0 and tab.count(css(".flagged")) == 0
}

test "every screen fits a phone" {
  tab = open_tab("/")
  tab.resize(360, 740)
  expect not tab.bounding_box(css("h1")).overlaps(tab.bounding_box(role(:tab, "Notes")))
  for screen in ["Notes", "Authorities", "Clean copy"] {
    tab.click(role(:tab, screen))
    expect not tab.overflows_horizontally(css("html"))
  }
}

test "nothing that's clicked or typed at random breaks the page" {
  set_time_limit(120s)
  tab = open_tab("/")
  tab.run_random_steps(80)
  tab.reload()
  expect tab.count(css(".stages li")) == 5
}
