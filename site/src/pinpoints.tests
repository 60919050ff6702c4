// A pinpoint belongs to its reference, and never to the source.
import ./chapters { indexed, printed, traced, without }

const tribe = "Laurence H. Tribe, American Constitutional Law"
const hamilton = "(Alexander Hamilton) (Clinton Rossiter ed., 1961)"

test "a section with its page, and a page before an author's name, are pinpoints" {
  notes: List<Text> = [
    "{tribe} § 15-1, at 1302 (2d ed. 1988).",
    "Id. § 12-1, at 785.",
    "The Federalist No. 78, at 465 {hamilton}.",
    "Id. at 467.",
  ]
  chapter = traced(notes)
  expect printed(chapter) == notes
  expect indexed(chapter)
    == ["{tribe} (2d ed. 1988): 1, 2", "The Federalist No. 78 {hamilton}: 3, 4"]
  expect printed(without(without(chapter, 3), 1))
    == ["{tribe} § 12-1, at 785 (2d ed. 1988).", "The Federalist No. 78, at 467 {hamilton}."]
}
