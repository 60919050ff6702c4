// References to other notes, and to the text that calls them.
import ./chapters { printed, traced, without }

test "a reference to the text accompanying a note follows the note" {
  chapter = traced([
    "Katz v. United States, 389 U.S. 347, 351 (1967).",
    "Terry v. Ohio, 392 U.S. 1, 21 (1968).",
    "See supra text accompanying note 2; infra text accompanying notes 4–5.",
    "Mapp v. Ohio, 367 U.S. 643, 655 (1961).",
    "Id. at 660.",
  ])
  expect printed(without(chapter, 1))[1]
    == "See supra text accompanying note 1; infra text accompanying notes 3–4."
  expect printed(without(without(chapter, 1), 1))[0]
    == "See [query: supra text accompanying note 2]; infra text accompanying notes 2–3."
}
