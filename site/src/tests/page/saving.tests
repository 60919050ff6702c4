import test_tabs { css, open_tab, role }
import ../helpers/saves { saved_before_unread_words }
import ../helpers/tabs { figures, note, notes_shown }

with test_tabs

test "the work and the house rules outlast a reload" {
  tab = open_tab("/")
  tab.click("Remove note 1")
  tab.type("Same source", "ibid")
  tab.reload()
  expect note(tab, 2) == "Ibid. at 205." and tab.count(css(".note")) == 18
}

test "two tabs work on one chapter, and neither can undo the other's change" {
  first = open_tab("/")
  second = open_tab("/")
  first.click("Remove note 19")
  second.click("Remove note 1")
  expect first.count(css(".note")) == 17 and second.count(css(".note")) == 17
  expect first.is_disabled("Undo") and first.count(css(".toast")) == 0
}

test "work goes on when the storage is full" {
  tab = open_tab("/")
  tab.set_storage_full(true)
  tab.click("Remove note 19")
  tab.click("Remove note 1")
  expect tab.count(css(".note")) == 17
}

test "a saved chapter that names a source it doesn't have is set aside" {
  tab = open_tab("/")
  tab.click("Remove note 1")
  text = tab.stored(:local, "desk") else ""
  expect text.contains(`"source":9`)
  tab.store(:local, "desk", text.replace(`"source":9`, `"source":99`))
  tab.reload()
  expect figures(tab) == "11 11 1 1 10"
}

test "an older chapter opens, and no id. is left after a list in it" {
  tab = open_tab("/")
  tab.store(:local, "desk", saved_before_unread_words)
  tab.reload()
  expect notes_shown(tab) == [
    "Terry v. Ohio, 392 U.S. 1, 21 (1968); Magna Carta cl. 39.",
    "[query: Id. at 5].",
    "[query: Id.].",
    "Mapp v. Ohio, 367 U.S. 643 (1961). See also U.N. Charter.",
    "Mapp, 367 U.S. at 655.",
    "Id. at 660.",
  ]

  tab.click(css("#note-2 .choice"))
  tab.reload()
  expect note(tab, 2) == "Terry, 392 U.S. at 5." and note(tab, 3) == "Id."
}

test "a chapter that this page saved isn't counted again, whatever its words look like" {
  tab = open_tab("/")
  tab.click("Remove note 1")
  text = tab.stored(:local, "desk") else ""
  expect text.contains(" (Harlan, J., concurring).")
  tab.store(:local, "desk", text.replace(" (Harlan, J., concurring).", "; Magna Carta cl. 39."))
  tab.reload()
  tab.click("Remove note 18")
  expect tab.stored(:local, "desk") is some(saved)
    and saved.contains(`"ending":"; Magna Carta cl. 39."`)
}

test "a saved chapter whose pages are out of order is set aside" {
  tab = open_tab("/")
  tab.click("Remove note 1")
  text = tab.stored(:local, "desk") else ""
  expect text.contains(`"number":43`)
  tab.store(:local, "desk", text.replace(`"number":43`, `"number":42`))
  tab.reload()
  expect figures(tab) == "11 11 1 1 10"
}

test "an older chapter can be marked and merged, though its queries stay open" {
  tab = open_tab("/")
  tab.store(:local, "desk", saved_before_unread_words)
  tab.reload()
  tab.click("Mark “Magna Carta cl. 39” in note 1")
  tab.click("Mark it")
  tab.click(css("#note-4 .mark"))
  tab.click("Name, refile or merge…")
  tab.type("Merge with", "Terry")
  tab.press("enter")
  tab.click("No, drop them")
  tab.click(role(:button, "Merge"))
  tab.reload()
  expect note(tab, 1) == "Mapp v. Ohio, 367 U.S. 643 (1961); Magna Carta cl. 39."
  expect tab.texts(css("#note-2 .choice")) == ["Mapp v. Ohio, 367 U.S. 643, 5 (1961)"]
  expect tab.texts(css(".unread li")) == ["Note 4 U.N. Charter"]
}

test "a source's dialog closes if another tab merges it away" {
  (first, second) = (open_tab("/"), open_tab("/"))
  for (tab, number) in [(first, 1), (second, 7)] {
    tab.click(css("#note-{number} .mark[role=button]"))
    tab.click("Name, refile or merge…")
  }

  second.type("Merge with", "Warren")
  second.press("enter")
  second.click("No, drop them")
  expect first.count(css("dialog")) == 1
  second.click(role(:button, "Merge"))
  expect first.count(css("dialog")) == 0 and note(first, 1).starts_with("Katz")
}
