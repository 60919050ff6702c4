// The editor names a source, and refiles it.
import test_tabs { css, role }
import ../../print/plain_text { table_text }
import ../../rules/authorities { table_of_authorities }
import ../../rules/source { Kind }
import ../helpers/chapters {
  answered, indexed, moved_to_end, named, one_to_a_page, printed, refiled, retyped, traced, without,
}
import ../helpers/tabs { note, notes_shown, opened }

const sebelius = "Nat’l Fed’n of Indep. Bus. v. Sebelius, 567 U.S. 519"
const posner = "Richard A. Posner, Economic Analysis of Law"
const spies = "Al Bo, Spies (1991)"
const record = "132 Cong. Rec. 14,600 (1986)"

const notes: List<Text> = [
  "{sebelius}, 561 (2012).",
  "{posner} 12 (9th ed. 2014) [hereinafter Posner, Economic Analysis].",
  "{record}.",
  "NFIB, 567 U.S. at 570.",
  "Posner, Economic Analysis, supra note 2, at 40.",
]

test "a source is named from its card and refiled from its row" with test_tabs {
  tab = opened(one_to_a_page(notes))
  tab.click(css("#note-5 .mark"))
  tab.click("Name, refile or merge…")
  tab.type("Short name", " Economic  Analysis")
  tab.click("Save")
  expect note(tab, 2) == "{posner} 12 (9th ed. 2014) [hereinafter Economic Analysis]."
  expect note(tab, 5) == "Economic Analysis, supra note 2, at 40."
  tab.click("Undo")
  expect note(tab, 2) == notes[1] and note(tab, 5) == notes[4]
  tab.click("Redo")

  before = notes_shown(tab)
  tab.click(role(:tab, "Authorities"))
  tab.click("Name, refile or merge {record}")
  expect tab.value("Kind") == "case"
  tab.type("Kind", "statute")
  expect tab.is_disabled("Short name")
  tab.type("Kind", "other")
  tab.click("Save")
  expect tab.texts(css("tbody td")).last_items(5)[..2] == [record, "Other"]

  tab.reload()
  expect notes_shown(tab) == before
  tab.click(role(:tab, "Clean copy"))
  expect tab.texts(css(".table-page h3")) == ["Cases", "Books", "Other authorities"]
  expect tab.texts(css(".table-page dt"))[2] == record
}

test "a name settles the query that uses it, and the id. after that" {
  written = notes[..4] + ["Id. at 571 (Ginsburg, J., dissenting).", "Id."]
  expect printed(traced(written))[3] == "[query: NFIB, 567 U.S. at 570]."
  chapter = named(traced(written), "Sebelius", "NFIB")
  expect printed(chapter) == written and indexed(chapter)[1] == "{sebelius} (2012): 1, 4, 5, 6"

  // What's resolved isn't reopened when the name goes.
  expect indexed(named(chapter, "Sebelius", "")) == indexed(chapter)
}

const namesakes: List<Text> = ["Al Bo, Lies (1990).", "{spies}.", "Bo, supra, at 5."]

test "a name that several sources fit is only settled by giving it to one of them" {
  expect printed(named(traced(namesakes), "Lies", "Lies"))[2] == "[query: Bo, supra, at 5]."
  expect printed(named(without(traced(namesakes), 1), "Spies", "Spies"))[1].starts_with("[query")

  written = namesakes[..2] + ["Al Bo, supra, at 5."]
  expect indexed(named(traced(written), "Lies", "Al Bo"))[0] == "Al Bo, Lies (1990): 1, 3"
}

test "naming one source doesn't settle what an edit or an answer has changed for another" {
  chapter = retyped(traced(namesakes + ["{record}."]), 1, "Al Bo, Lies (1990) [hereinafter Fibs].")
  expect printed(named(chapter, record, "Record"))[2] == "[query: Bo, supra, at 5]."

  listed = traced(["{spies}; U.S. Const. art. II.", "Id. art. I.", "Id. § 8."])
  expect printed(named(answered(listed, 0), "Spies", "Spies"))[2] == "[query: Id. § 8]."
  shortened = retyped(listed, 1, "{spies}.")
  expect printed(named(shortened, "Spies", "Spies"))[1] == "[query: Id. art. I]."
}

test "a typed query is settled by what it followed when it was typed" {
  chapter = retyped(traced(notes[..4] + ["Aside."]), 5, "See id. at 575.")
  expect indexed(named(moved_to_end(chapter, 4), "Sebelius", "NFIB"))[1]
    == "{sebelius} (2012): 1, 5"
  expect printed(named(moved_to_end(chapter, 4), "Sebelius", "NFIB"))[3..]
    == ["See NFIB, 567 U.S. at 575.", "Id. at 570."]
}

test "whatever a source is refiled as, only its row moves" {
  chapter = named(
    traced([
      "Katz v. Ohio, 1 U.S. 2, 5 (1967) (Harlan, J., concurring).",
      "Id. at 6; Al Bo, Lies 5 (1990); 18 U.S.C. § 2703(d); Fed. R. Evid. 702.",
      "Katz, 1 U.S. at 7; Bo, supra note 2, at 9; 18 U.S.C. § 2703.",
    ]),
    "Lies",
    "Lies",
  )

  for row in indexed(chapter) {
    for kind in Kind.all {
      moved = refiled(chapter, row, kind)
      expect printed(moved) == printed(chapter)
      table = table_text(table_of_authorities(moved), moved.sources)
      section = table.split_text("\n\n").first_where(it => it.starts_with(kind.heading)) else ""
      expect section.contains(row.replace(": ", "\t"))
    }
  }
}

test "the editor's name outranks the others, through edits, until she clears it" {
  chapter =
    named(traced(["Al Bo, Lies (1990).", "Aside.", "Al Bo, supra, at 5."]), "Lies", "the tract")
  expect printed(chapter)[2] == "the tract, supra note 1, at 5."
  edited = retyped(chapter, 1, "Al Bo, LIES 3 (1990) [hereinafter Fibs].")
  expect printed(retyped(edited, 2, "See the tract, supra note 1, at 4."))
    == ["Al Bo, LIES 3 (1990) [hereinafter the tract].", "See id. at 4.", "Id. at 5."]
  expect printed(named(chapter, "Lies", ""))[2] == "Al Bo, supra note 1, at 5."
}

test "a name that could mean two sources gives way to the full citation" {
  chapter = traced(["{spies}; Cy Do, Ties (1992).", "Bo, supra note 1, at 5."])
  expect printed(named(chapter, "Spies", "Do"))[1] == "Al Bo, Spies 5 (1991)."
}

test "legislation takes no name, however it's filed" {
  for law in ["18 U.S.C. § 2703", "U.S. Const. amend. IV", "Fed. R. Evid. 702", "I.R.C. § 61"] {
    chapter = traced(["{law}.", "{spies}.", "{law}."])
    expect printed(named(refiled(chapter, law, :book), law, "Law")) == printed(chapter)
  }
}

test "a case's own short form is read back by the editor's name" {
  chapter = retyped(named(traced(notes), "Sebelius", "NFIB"), 3, "NFIB, 567 U.S. 519.")
  expect indexed(chapter)[0].starts_with("{sebelius} (2012): 1, 3")
}
