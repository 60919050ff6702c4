import test_tabs { css, open_tab, role }
import ../helpers/tabs { figures, note, opened, paste_chapter, smith }

with test_tabs

test "an id. after two cases is queried, and stays so until it's answered" {
  tab = open_tab("/")
  expect tab.texts(css(".queries li")) == ["Note 11 Id. at 749"]
  expect tab.texts(css(".choice")) == [smith, "United States v. Miller, 425 U.S. 435, 749 (1976)"]

  // It now follows one source, but that isn't what the author meant by it.
  tab.click("Move note 11 earlier")
  expect note(tab, 10) == "[query: Id. at 749] (Marshall, J., dissenting)."
  tab.click(smith)
  expect note(tab, 10) == "{smith} (Marshall, J., dissenting)."
  expect note(tab, 11).ends_with("; Smith, 442 U.S. at 743–44.")
  expect figures(tab) == "11 12 1 0 10" and tab.is_visible("Nothing is in doubt.")

  tab.click("Undo")
  expect figures(tab) == "11 11 1 1 10"
}

test "a query is brought into view from the list" {
  tab = open_tab("/")
  expect tab.bounding_box(css(".query-card")).y > 800.0
  tab.click(css(".queries button"))
  expect 60.0 < tab.bounding_box(css(".query-card")).y < 600.0
}

test "a query can be answered with any other source" {
  tab = open_tab("/")
  tab.click("Another source…")
  tab.click(role(:menuitem, "Alan F. Westin, Privacy and Freedom (1967)"))
  expect note(tab, 11) == "Westin, supra note 9, at 749 (Marshall, J., dissenting)."
}

test "a reference to notes that have all been removed becomes a query" {
  tab = open_tab("/")
  tab.click("Remove note 5")
  expect note(tab, 6).ends_with("see supra note 5.")
  tab.click("Remove note 5")
  expect note(tab, 5).ends_with("see [query: supra notes 5–6].")
  expect tab.texts(css(".queries li")) == ["Note 5 supra notes 5–6", "Note 9 Id. at 749"]
}

test "one answer settles a run of id.s, and the card says so" {
  tab = opened("1. Al Bo, Lies 5 (1990); Cy Do, Spies 7 (1991).\n2. Id.\n3. Id. at 9.")
  expect tab.texts(css("#note-2 .shared"))
    == ["One answer settles the 2 references that wait on it."]
  tab.click(css("#note-2 .choice", text: "Al Bo, Lies 5 (1990)"))
  expect note(tab, 2) == "Bo, supra note 1, at 5." and note(tab, 3) == "Id. at 9."
}

test "unread words are listed beside the queries, and lead to their notes" {
  tab = open_tab("/")
  expect tab.is_visible("Nothing is unread.")
  paste_chapter(tab, "7. See Magna Carta cl. 39.\n8. Aside.\n9. {smith}; U.N. Charter.")
  tab.click("Move note 7 later")
  expect tab.texts(css(".unread li")) == ["Note 8 Magna Carta cl. 39", "Note 9 U.N. Charter"]
  tab.click("Note 9 U.N. Charter")
  expect tab.is_focused(css("#note-9"))
}
