// Editing a note's prose leaves its citations as they were, however hard they are to read back.
import ./chapters { indexed, printed, retyped, traced, without }

test "a rule stays in the table when a sentence is added to its note" {
  chapter = without(traced(["Fed. R. Evid. 702.", "See id. (on experts).", "Id."]), 1)
  note = "See Fed. R. Evid. 702 (on experts). Nobody doubts it."
  edited = retyped(chapter, 1, note)
  expect printed(edited) == [note, "Id."] and indexed(edited) == ["Fed. R. Evid. 702: 2, 3"]
}

test "the word before a case doesn't become part of its name" {
  chapter = without(traced(["Katz v. Ohio, 1 U.S. 2 (1967).", "Consider id. at 6."]), 1)
  edited = retyped(chapter, 1, "Consider Katz v. Ohio, 1 U.S. 2, 6 (1967). Nobody doubts it.")
  expect indexed(edited) == ["Katz v. Ohio, 1 U.S. 2 (1967): 2"]
}

test "a query with brackets in its pinpoint is read back whole" {
  chapter = traced(["[query: Id. § 13.03[A]]."])
  expect chapter.references().map(it => it.written) == ["[query: Id. § 13.03[A]]"]
}
