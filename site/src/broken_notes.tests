// A note that a blank line or a new page breaks in two.
import ./chapters { answered, indexed, printed }
import ./parse/manuscript { read_manuscript }
import ./parse/tracing { trace }

const katz = "Katz v. United States, 389 U.S. 347"
const terry = "Terry v. Ohio, 392 U.S. 1"

test "a note's second paragraph is part of it" {
  manuscript = read_manuscript("""
    [page 1]
    The rule is old.[1] It has grown.[2]

    1. {katz} (1967).

    The Court soon went further. {terry} (1968).

    2. Id. at 21.
    """)
  chapter = trace(manuscript)
  expect manuscript.warnings == []
  expect printed(chapter)
    == ["{katz} (1967). The Court soon went further. {terry} (1968).", "[query: Id. at 21]."]
  expect indexed(chapter) == ["{katz} (1967): 1", "{terry} (1968): 1"]
  expect printed(answered(chapter, 0))[1] == "Terry, 392 U.S. at 21."
  expect printed(answered(chapter, 1))[1] == "Katz, 389 U.S. at 21."
}

test "an id. below a citation that's left outside the notes is queried" {
  manuscript = read_manuscript("""
    [page 1]
    The rule is old.[1]
    1. {katz} (1967); see
    [page 2]
    It has grown.[2]

    also {terry} (1968).
    2. Id. at 21.
    """)
  expect manuscript.warnings
    == ["A citation near line 7 isn't in a note, so it won't be traced or indexed."]
  expect printed(trace(manuscript))[1] == "[query: Id. at 21]."
}
