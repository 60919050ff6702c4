// A party's name and an unsigned title keep their first words, and take none from the prose.
import ./chapters { indexed, printed, traced, without }

test "names keep their first words" {
  chapter = traced([
    "Citizens to Preserve Overton Park, Inc. v. Volpe, 401 U.S. 402, 416 (1971).",
    "Id. at 420.",
    "See Students for Fair Admissions, Inc. v. Harvard Coll., 600 U.S. 181, 213 (2023).",
    "According to Katz v. United States, 389 U.S. 347, 351 (1967), places are not the point.",
    "Court Rules on Phones, N.Y. Times (June 22, 2018), https://example.org/a1.",
  ])
  expect indexed(chapter) == [
    "Citizens to Preserve Overton Park, Inc. v. Volpe, 401 U.S. 402 (1971): 1, 2",
    "Katz v. United States, 389 U.S. 347 (1967): 4",
    "Students for Fair Admissions, Inc. v. Harvard Coll., 600 U.S. 181 (2023): 3",
    "Court Rules on Phones, N.Y. Times (June 22, 2018), https://example.org/a1: 5",
  ]
  expect printed(without(chapter, 1))[0]
    == "Citizens to Preserve Overton Park, Inc. v. Volpe, 401 U.S. 402, 420 (1971)."
}
