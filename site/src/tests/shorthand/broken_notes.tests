// A note that a blank line or a new page breaks in two.
import ../../parse/manuscript { read_manuscript }
import ../../parse/tracing { trace }
import ../helpers/chapters { answered, indexed, printed }

const katz = "Katz v. United States, 389 U.S. 347"
const terry = "Terry v. Ohio, 392 U.S. 1"

test "a note's second paragraph is part of it" {
  manuscript = read_manuscript("""
    [page 1]
    The rule is old.[1] It has grown.[2]

    1. {katz} (1967).

    The Court soon went further. {terry} (1968).

    2. Id. at 21.
    """)
  chapter = trace(manuscript)
  expect manuscript.warnings == []
  expect printed(chapter)
    == ["{katz} (1967). The Court soon went further. {terry} (1968).", "[query: Id. at 21]."]
  expect indexed(chapter) == ["{katz} (1967): 1", "{terry} (1968): 1"]
  expect printed(answered(chapter, 0))[1] == "Terry, 392 U.S. at 21."
  expect printed(answered(chapter, 1))[1] == "Katz, 389 U.S. at 21."
}

test "an id. below a citation that's left outside the notes is queried" {
  manuscript = read_manuscript("""
    [page 1]
    The rule is old.[1]
    1. {katz} (1967); see
    [page 2]
    It has grown.[2]

    also {terry} (1968).
    2. Id. at 21.
    """)
  expect manuscript.warnings
    == ["A citation near line 7 isn't in a note, so it won't be traced or indexed."]
  expect printed(trace(manuscript))[1] == "[query: Id. at 21]."
}

// What may come between a note's paragraphs, and whether the note goes on after it.
const breaks: List<(Text, Bool)> = [
  ("\n\n", true),
  ("\n\n\n    ", true),
  ("\n\nIt is so [1932].\n\n", true),
  ("\n\n[page 1]\n", false),
  ("\n[page 2]\n", false),
  ("\n\nMore text.[3]\n\n", false),
  ("\n\n# Part II\n\n", false),
]

test "wherever a note is broken, the next id. never passes over the rest of it" {
  for (above, joins_above) in breaks {
    for (below, joins_below) in breaks {
      // What's cut off on both sides is only text.
      if not joins_above and not joins_below { continue }
      for (rest, in_note) in [
        ("See *{terry}* (1968).", "See {terry} (1968)."),
        ("Terry, 392 U.S. at 5.", "{terry}, 5 (1968)."),
        ("See 18 U.S.C. § 5.", "See 18 U.S.C. § 5."),
      ] {
        manuscript = read_manuscript(
          "[page 1]\nA.[1] B.[2]\n1. {katz} (1967).{above}{rest}{below}2. See id. at 21.\n3. {terry} (1968)."
        )
        notes = printed(trace(manuscript))
        is_joined = joins_above and joins_below
        expect notes[0].contains(in_note) == is_joined
        expect notes[1] == "See [query: id. at 21]."
        expect manuscript.warnings.any(it => it.starts_with("A citation near")) != is_joined
      }
    }
  }
}

test "only an id. that opens the next note is queried for a citation that's left outside" {
  chapter = trace(read_manuscript("""
    [page 1]
    1. {katz} (1967).
    [page 2]
    also {terry} (1968).
    2. Katz, 389 U.S. at 5; id. at 6.
    3. Id. at 7.

    It cites nothing.
    [page 3]
    4. Id. at 8.
    """))
  expect printed(chapter)[1..] == ["Id. at 5; id. at 6.", "Id. at 7.", "Id. at 8."]
}
