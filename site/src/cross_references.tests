// References to other notes, and to the text that calls them.
import ./chapters { Step, moved_to_end, pick, printed, take_step, traced, without }

test "a reference to the text accompanying a note follows the note" {
  chapter = traced([
    "Katz v. United States, 389 U.S. 347, 351 (1967).",
    "Terry v. Ohio, 392 U.S. 1, 21 (1968).",
    "See supra text accompanying note 2; infra text accompanying notes 4–5.",
    "Mapp v. Ohio, 367 U.S. 643, 655 (1961).",
    "Id. at 660.",
  ])
  expect printed(without(chapter, 1))[1]
    == "See supra text accompanying note 1; infra text accompanying notes 3–4."
  expect printed(without(without(chapter, 1), 1))[0]
    == "See [query: supra text accompanying note 2]; infra text accompanying notes 2–3."
}

const leads: List<Text> = ["", "See ", "On this, see ", "It is so. "]
const directions: List<Text> = ["supra", "infra", "Supra", "supra,"]

const numbers: List<Text> = [
  "note 1", "note 6", "notes 2–4", "notes 1, 5–6", "notes 3 and 9", "n.2",
]

data Drawn { lead: u8, direction: u8, numbers: u8 }

test "however notes are rearranged, it reads as a reference to the notes themselves would" (
  drawn: [Drawn; 6],
  steps: List<Step>,
) {
  with_words = drawn.map(it => {
    "{pick(leads, it.lead)}{pick(directions, it.direction)} text accompanying {pick(numbers, it.numbers)}."
  })

  var chapter = traced(with_words)
  var model = traced(with_words.map(note => note.replace("text accompanying ", "")))
  for step in steps {
    take_step(edit chapter, step)
    take_step(edit model, step)
  }

  expect printed(chapter) == printed(model).map(
    note => note.replace(" note", " text accompanying note").replace(" n.", " text accompanying n.")
  )
}

test "a name before it is left as prose, and isn't made a citation" {
  chapter = traced(["A.", "Al Bo, Lies (1990).", "See Bo, supra text accompanying note 2."])
  expect printed(without(chapter, 1))[1] == "See Bo, supra text accompanying note 1."
}

test "a range that's written with “through” follows both of its ends" {
  chapter = traced(["A.", "B.", "C.", "See supra notes 2 through 3."])
  expect printed(without(chapter, 1))[2] == "See supra notes 1–2."
}

test "an id. with no period, or in brackets, isn't left pointing at whatever comes before it" {
  chapter = traced(["Al Bo, Lies (1990).", "Id at 5.", "It is so [id. at 6]."])
  expect printed(without(chapter, 1))[0] == "Al Bo, Lies 5 (1990)."
  expect printed(without(without(chapter, 1), 1)) == ["It is so [Al Bo, Lies 6 (1990)]."]
}

// Ways to point to note 2, or to notes 2 and 3, and how they read once note 1 is gone.
const wordings: List<(Text, Text)> = [
  ("supra notes 2 to 3", "supra notes 1–2"),
  ("supra notes 2—3", "supra notes 1–2"),
  ("supra footnote 2", "supra note 1"),
  ("supra footnotes 2 and 3", "supra notes 1–2"),
  ("supra Note 2", "supra note 1"),
  ("supra at note 2", "supra note 1"),
  ("supra, at notes 2-3", "supra notes 1–2"),
  ("footnote 2, supra", "supra note 1"),
  ("Note 2 above", "supra note 1"),
  ("supra text at note 2", "supra text accompanying note 1"),
  ("supra text at nn.2–3", "supra text accompanying notes 1–2"),
  ("Bo, supra at note 2, at 5", "Bo, supra note 1, at 5"),
  ("Bo, supra footnote 2, at 5", "Bo, supra note 1, at 5"),
  ("Bo, supra, at 5", "Bo, supra note 1, at 5"),
  ("Bo, supra note 2 to 3 decimal places", "Bo, supra note 1 to 3 decimal places"),
]

test "whichever way a note is pointed to, its number follows it" {
  for (written, repaired) in wordings {
    for (opening, closing) in [("See ", "."), ("It is so (see ", ")."), ("It is so [see ", "].")] {
      chapter = traced(["A.", "Al Bo, Lies (1990).", "C.", "{opening}{written}{closing}"])
      expect printed(without(chapter, 1))[2] == "{opening}{repaired}{closing}"
    }
  }
}

test "whichever way an id. is written, it keeps its source" {
  for id in ["id. at 5", "Id at 5", "id at 5", "ibid at 5", "Ibid., p. 5", "id., at 5"] {
    for (opening, closing) in [("See ", "."), ("It is so (", ")."), ("It is so [", "].")] {
      chapter = traced(["Al Bo, Lies (1990).", "{opening}{id}{closing}"])
      expect printed(without(chapter, 1)) == ["{opening}Al Bo, Lies 5 (1990){closing}"]
    }
  }

  prose = "Freud put the id at 5 removes, and the id at rest."
  expect printed(without(traced(["Al Bo, Lies (1990).", prose]), 1)) == [prose]
}

test "a note that's pointed to with no supra of its own is followed too" {
  notes: List<Text> = [
    "Katz v. United States, 389 U.S. 347, 351 (1967).",
    "Terry v. Ohio, 392 U.S. 1, 21 (1968).",
    "Mapp v. Ohio, 367 U.S. 643, 655 (1961).",
    "See note 2.",
    "See supra Part II and note 3.",
    "See note 4 of the opinion.",
  ]
  expect printed(traced(notes)) == notes
  chapter = without(traced(notes), 1)
  expect printed(chapter)[2..] == ["See note 1.", "See supra Part II and note 2.", notes[5]]
  expect printed(moved_to_end(chapter, 2))[2] == "See supra Part II and infra note 5."
}
