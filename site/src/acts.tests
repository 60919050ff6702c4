// An act's section and page are one pinpoint, and neither is part of the act.
import ./chapters { indexed, printed, traced, without }

const act = "Civil Rights Act of 1964, Pub. L. No. 88-352"

test "an act doesn't print another reference's section" {
  notes: List<Text> = [
    "{act}, § 703, 78 Stat. 241, 255.",
    "Id. § 704.",
    "Id. § 706, 78 Stat. at 259.",
  ]
  chapter = traced(notes)
  expect printed(chapter) == notes
  expect indexed(chapter) == ["{act}, 78 Stat. 241: 1, 2, 3"]
  expect printed(without(chapter, 1))[0] == "{act}, § 704, 78 Stat. 241."
  expect printed(without(without(chapter, 1), 1)) == ["{act}, § 706, 78 Stat. 241, 259."]
}
