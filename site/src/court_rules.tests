// Rules have no pages, so a number after an id. is another rule of the same set.
import ./chapters { indexed, printed, traced }

test "an id. after a rule is indexed under the rule that it names" {
  chapter = traced([
    "Fed. R. Evid. 702.",
    "Id. at 704.",
    "Fed. R. Civ. P. 12(b)(6).",
    "Id. 56(a).",
    "Id.",
    "Fed. R. Civ. P. 12(c).",
  ])
  expect printed(chapter) == [
    "Fed. R. Evid. 702.",
    "Fed. R. Evid. 704.",
    "Fed. R. Civ. P. 12(b)(6).",
    "Fed. R. Civ. P. 56(a).",
    "Id.",
    "Fed. R. Civ. P. 12(c).",
  ]
  expect indexed(chapter) == [
    "Fed. R. Civ. P. 12: 3, 6",
    "Fed. R. Civ. P. 56: 4, 5",
    "Fed. R. Evid. 702: 1",
    "Fed. R. Evid. 704: 2",
  ]
}
