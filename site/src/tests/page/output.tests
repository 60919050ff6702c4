import test_tabs { css, open_tab, role }
import ../helpers/tabs { authorities_shown, smith, warren }

with test_tabs

test "the table lists each authority with every page that relies on it" {
  tab = open_tab("/")
  expect authorities_shown(tab) == [
    "Carpenter v. United States, 585 U.S. 296 (2018): 43 44",
    "Katz v. United States, 389 U.S. 347 (1967): 42 44",
    "Olmstead v. United States, 277 U.S. 438 (1928): 41 44",
    "Smith v. Maryland, 442 U.S. 735 (1979): 42",
    "United States v. Miller, 425 U.S. 435 (1976): 42",
    "U.S. Const. amend. IV: 41",
    "18 U.S.C. § 2703 (2018): 43",
    "Alan F. Westin, Privacy and Freedom (1967): 42 43",
    "Orin S. Kerr, The Case for the Third-Party Doctrine, 107 Mich. L. Rev. 561 (2009): 43",
    "{warren} (1890): 41 44",
  ]
}

test "the table follows moves and removals, and counts a query only once it's answered" {
  tab = open_tab("/")
  tab.click("Move note 11 later")
  expect authorities_shown(tab)[3] == "Smith v. Maryland, 442 U.S. 735 (1979): 42"
  tab.click(smith)
  expect authorities_shown(tab)[3] == "Smith v. Maryland, 442 U.S. 735 (1979): 42 43"
  tab.click("Remove note 10")
  expect authorities_shown(tab)[3..5]
    == ["Smith v. Maryland, 442 U.S. 735 (1979): 43", "U.S. Const. amend. IV: 41"]
}

test "the table can be searched, and a page leads to its note" {
  tab = open_tab("/")
  tab.click(role(:tab, "Authorities"))
  expect tab.has_text(css(".caution"), "1 query is still open.")
  tab.type("Search the authorities", "warren")
  expect tab.texts(css("tbody td"))[1..3] == ["Article", "5"]
  tab.click("44")
  expect tab.count(css("#note-19 .source-card")) == 1 and tab.is_focused(css("#note-19 .mark"))
}

test "the clean copy sets each page with its own notes, and ends with the table" {
  tab = open_tab("/")
  tab.click("Move note 16 later")
  tab.click(role(:tab, "Clean copy"))
  expect tab.texts(css("#proof-44 .footnotes p"))[..2] == [
    "16. Id. at 316.",
    "17. Olmstead v. United States, 277 U.S. 438, 474 (1928) (Brandeis, J., dissenting).",
  ]
  expect tab.texts(css("#proof-44 .body p"))[0] == "The Court called its decision a narrow one.16"
  expect tab.texts(css(".flagged")) == ["[query: Id. at 749]"]
  expect tab.texts(css(".table-page h3"))
    == ["Cases", "Constitutional provisions", "Statutes and rules", "Books", "Articles"]
  expect tab.texts(css(".table-page dd"))
    == ["43, 44", "42, 44", "41, 44", "42", "42", "41", "43", "42, 43", "43", "41, 44"]
}

test "the chapter and the table can be copied, and the chapter downloaded" {
  tab = open_tab("/")
  tab.click("Remove note 1")
  tab.click(role(:tab, "Clean copy"))
  tab.click("Copy the table")
  expect (tab.copied() else "").ends_with("{warren} (1890)\t41, 44\n")
  tab.click("Copy the chapter")
  expect (tab.copied() else "").contains("[^1]: {warren}, 195 (1890).\n[^2]: Id. at 205.\n")
  tab.click("Download as text")
  expect tab.downloads()[0].text() == tab.copied()
  tab.click("Download for Word")
  expect tab.downloads()[1].name == "chapter.rtf"
  expect tab.downloads()[1].text().count(`\footnote`) == 18
}

test "the warning on the output leads to the query, and goes once it's answered" {
  tab = open_tab("/")
  tab.click(role(:tab, "Clean copy"))
  tab.click("Go to the query in note 11")
  tab.click(smith)
  tab.click(role(:tab, "Clean copy"))
  expect tab.count(css(".caution")) == 0 and tab.count(css(".flagged")) == 0
}
