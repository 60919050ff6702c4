// Editing a note's prose leaves its citations as they were, however hard they are to read back.
import ../rules/house { HouseRules }
import ../tests/helpers/chapters { indexed, pick, printed, retyped, traced, without }

test "a rule stays in the table when a sentence is added to its note" {
  chapter = without(traced(["Fed. R. Evid. 702.", "See id. (on experts).", "Id."]), 1)
  note = "See Fed. R. Evid. 702 (on experts). Nobody doubts it."
  edited = retyped(chapter, 1, note)
  expect printed(edited) == [note, "Id."] and indexed(edited) == ["Fed. R. Evid. 702: 2, 3"]
}

test "the word before a case doesn't become part of its name" {
  chapter = without(traced(["Katz v. Ohio, 1 U.S. 2 (1967).", "Consider id. at 6."]), 1)
  edited = retyped(chapter, 1, "Consider Katz v. Ohio, 1 U.S. 2, 6 (1967). Nobody doubts it.")
  expect indexed(edited) == ["Katz v. Ohio, 1 U.S. 2 (1967): 2"]
}

test "a query with brackets in its pinpoint is read back whole" {
  chapter = traced(["[query: Id. § 13.03[A]]."])
  expect chapter.references().map(it => it.written) == ["[query: Id. § 13.03[A]]"]
}

const citations: List<Text> = [
  "Katz v. Ohio, 1 U.S. 2 (1967)",
  "Al Bo, Lies 5 (1990)",
  "Cy Do, Spies, N.Y. Times, May 2, 2018, at A1",
  "Privacy Report 5 (1990)",
  "The Federalist No. 10 (James Madison)",
  "Donoghue v Stevenson [1932] AC 562",
  "Fed. R. Evid. 702",
  "I.R.C. § 61",
  "Cal. Penal Code § 5",
  "Brief for Petitioner at 12, Doe v. Roe, 3 U.S. 4 (1970) (No. 35)",
  "Ed Fo, Torts (1990); Gil Ho, Wills (1991)",
]

const sentences: List<Text> = [
  "See id.",
  "See id. (holding so).",
  "As noted in id., it is so.",
  "Consider id. at 6.",
  "See id. at 6 and what follows.",
  "See id. § 13.03[A], and id. at 7.",
]

// Changes to the prose alone, some of which touch the words next to a citation.
fn reworded(note: Str) -> List<Text> {
  [
    "{note} Nobody doubts it.",
    "It is so. {note} Nobody doubts it.",
    note.replace("See ", "But cf. ").replace("As noted in ", "As said in "),
    "{if note.lower_ascii().ends_with("id.") { note } else { note.trim_suffix(".") }} (same).",
  ]
}

data Drawn { citation: u8, sentence: u8, is_removed: Bool }

test "whatever prose is changed, every reference means what it did" (
  drawn: List<Drawn>,
  rules: HouseRules,
) {
  set_time_limit(120s)
  pairs = drawn.first_items(3)
  var notes: List<Text> = ["Aside."]
  for it in pairs {
    notes.extend(["{pick(citations, it.citation)}.", pick(sentences, it.sentence)])
  }

  var chapter = traced(notes)
  for i, it in reverse pairs {
    if it.is_removed { chapter = without(chapter, 2 * i + 2) }
  }

  meant = chapter.references().filter(it => it.target is not :unread).map(it => it.target)
  for i, note in printed(chapter, rules) {
    for text in reworded(note) {
      edited = retyped(chapter, i + 1, text, rules)
      expect edited.references().filter(it => it.target is not :unread).map(it => it.target)
        == meant
      expect indexed(edited) == indexed(chapter)
    }
  }
}

test "a citation that's added to is read afresh" {
  for (was, typed, row) in [
    ("Fed. R. Evid. 70.", "Fed. R. Evid. 702.", "Fed. R. Evid. 702"),
    ("Fed. R. Evid. 702.", "Fed. R. Evid. 702(a).", "Fed. R. Evid. 702"),
    ("Bo, Lies (1990).", "Al Bo, Lies (1990).", "Al Bo, Lies (1990)"),
    ("Katz v. Ohio, 1 U.S. 2.", "Katz v. Ohio, 1 U.S. 2 (1967).", "Katz v. Ohio, 1 U.S. 2 (1967)"),
  ] {
    expect indexed(retyped(traced([was]), 1, typed)) == ["{row}: 1"]
    expect printed(retyped(traced([was]), 1, typed)) == [typed]
  }

  chapter = traced(["Al Bo, Lies (1990).", "Aside.", "Bo, supra note 1. Bo, supra note 1, at 5."])
  edited = retyped(chapter, 3, "Bo, supra note 1, at 7.")
  expect edited.references().filter_map(it => it.cite()?.pin) == ["", "7"]
}
