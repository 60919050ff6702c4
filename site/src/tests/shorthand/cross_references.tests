// References to other notes, and to the text that calls them.
import ../helpers/chapters {
  Step, moved_to_end, pick, printed, retyped, take_step, traced, without,
}

test "a reference to the text accompanying a note follows the note" {
  chapter = traced([
    "Katz v. United States, 389 U.S. 347, 351 (1967).",
    "Terry v. Ohio, 392 U.S. 1, 21 (1968).",
    "See supra text accompanying note 2; infra text accompanying notes 4–5.",
    "Mapp v. Ohio, 367 U.S. 643, 655 (1961).",
    "Id. at 660.",
  ])
  expect printed(without(chapter, 1))[1]
    == "See supra text accompanying note 1; infra text accompanying notes 3–4."
  expect printed(without(without(chapter, 1), 1))[0]
    == "See [query: supra text accompanying note 2]; infra text accompanying notes 2–3."
}

const leads: List<Text> = ["", "See ", "On this, see ", "It is so. "]
const directions: List<Text> = ["supra", "infra", "Supra", "supra,"]

const numbers: List<Text> = [
  "note 1", "note 6", "notes 2–4", "notes 1, 5–6", "notes 3 and 9", "n.2",
]

data Drawn { lead: u8, direction: u8, numbers: u8 }

test "however notes are rearranged, it reads as a reference to the notes themselves would" (
  drawn: [Drawn; 6],
  steps: List<Step>,
) {
  with_words = drawn.map(it => {
    "{pick(leads, it.lead)}{pick(directions, it.direction)} text accompanying {pick(numbers, it.numbers)}."
  })

  var chapter = traced(with_words)
  var model = traced(with_words.map(note => note.replace("text accompanying ", "")))
  for step in steps {
    take_step(edit chapter, step)
    take_step(edit model, step)
  }

  expect printed(chapter) == printed(model).map(
    note => note.replace(" note", " text accompanying note").replace(" n.", " text accompanying n.")
  )
}

test "a name before it is left as prose, and isn't made a citation" {
  chapter = traced(["A.", "Al Bo, Lies (1990).", "See Bo, supra text accompanying note 2."])
  expect printed(without(chapter, 1))[1] == "See Bo, supra text accompanying note 1."
}

test "a range that's written with “through” follows both of its ends" {
  chapter = traced(["A.", "B.", "C.", "See supra notes 2 through 3."])
  expect printed(without(chapter, 1))[2] == "See supra notes 1–2."
}

test "an id. with no period, or in brackets, isn't left pointing at whatever comes before it" {
  chapter = traced(["Al Bo, Lies (1990).", "Id at 5.", "It is so [id. at 6]."])
  expect printed(without(chapter, 1))[0] == "Al Bo, Lies 5 (1990)."
  expect printed(without(without(chapter, 1), 1)) == ["It is so [Al Bo, Lies 6 (1990)]."]
}

// Ways to point to note 2, or to notes 2 and 3, and how they read once note 1 is gone.
const wordings: List<(Text, Text)> = [
  ("supra notes 2 to 3", "supra notes 1–2"),
  ("supra notes 2—3", "supra notes 1–2"),
  ("supra footnote 2", "supra note 1"),
  ("supra footnotes 2 and 3", "supra notes 1–2"),
  ("supra Note 2", "supra note 1"),
  ("supra at note 2", "supra note 1"),
  ("supra, at notes 2-3", "supra notes 1–2"),
  ("footnote 2, supra", "supra note 1"),
  ("Note 2 above", "supra note 1"),
  ("supra text at note 2", "supra text accompanying note 1"),
  ("supra text at nn.2–3", "supra text accompanying notes 1–2"),
  ("Bo, supra at note 2, at 5", "Bo, supra note 1, at 5"),
  ("Bo, supra footnote 2, at 5", "Bo, supra note 1, at 5"),
  ("Bo, supra, at 5", "Bo, supra note 1, at 5"),
  ("Bo, supra note 2 to 3 decimal places", "Bo, supra note 1 to 3 decimal places"),
]

test "whichever way a note is pointed to, its number follows it" {
  for (written, repaired) in wordings {
    for (opening, closing) in [("See ", "."), ("It is so (see ", ")."), ("It is so [see ", "].")] {
      chapter = traced(["A.", "Al Bo, Lies (1990).", "C.", "{opening}{written}{closing}"])
      expect printed(without(chapter, 1))[2] == "{opening}{repaired}{closing}"
    }
  }
}

test "whichever way an id. is written, it keeps its source" {
  for id in ["id. at 5", "Id at 5", "id at 5", "ibid at 5", "Ibid., p. 5", "id., at 5"] {
    for (opening, closing) in [("See ", "."), ("It is so (", ")."), ("It is so [", "].")] {
      chapter = traced(["Al Bo, Lies (1990).", "{opening}{id}{closing}"])
      expect printed(without(chapter, 1)) == ["{opening}Al Bo, Lies 5 (1990){closing}"]
    }
  }

  prose = "Freud put the id at 5 removes, and the id at rest."
  expect printed(without(traced(["Al Bo, Lies (1990).", prose]), 1)) == [prose]
}

test "a note that's pointed to with no supra of its own is followed too" {
  notes: List<Text> = [
    "Katz v. United States, 389 U.S. 347, 351 (1967).",
    "Terry v. Ohio, 392 U.S. 1, 21 (1968).",
    "Mapp v. Ohio, 367 U.S. 643, 655 (1961).",
    "See note 2.",
    "See supra Part II and note 3.",
    "See note 4 of the opinion.",
  ]
  expect printed(traced(notes)) == notes
  chapter = without(traced(notes), 1)
  expect printed(chapter)[2..] == ["See note 1.", "See supra Part II and note 2.", notes[5]]
  expect printed(moved_to_end(chapter, 2))[2] == "See supra Part II and infra note 5."
}

// What may come before a bare "note", and which way that points, if it does.
const bare_leads: List<(Text, Text)> = [
  ("See ", ""),
  ("But see also ", ""),
  ("It is so (cf. ", ""),
  ("See, e.g., ", ""),
  ("See generally ", ""),
  ("See supra Part II and ", "supra"),
  ("Supra Parts II and III.A.2.b, and ", "supra"),
  ("As said supra § 2 & ", "supra"),
  ("See infra Section 4 & ", "infra"),
]

data Pointing { lead: u8, note: u8 }

test "however notes are rearranged, a bare note has its note's number and the right direction" (
  drawn: [Pointing; 6],
  steps: List<Step>,
) {
  var chapter = traced(drawn.map(it => "{pick(bare_leads, it.lead).0}note {it.note % 6 + 1} (so)."))
  for step in steps { take_step(edit chapter, step) }
  pasted = chapter.passages().filter_map(passage => passage.note?.pasted_as)
  for here, text in printed(chapter) {
    it = drawn[pasted[here] - 1]
    (lead, pointed) = pick(bare_leads, it.lead)
    words = if pasted.find(Int(it.note % 6 + 1)) is some(there) {
      direction = if there > here { "infra" } else { "supra" }
      "{if pointed.is_empty() or pointed == direction { "" } else { "{direction} " }}note {there + 1}"
    } else {
      "[query: note {it.note % 6 + 1}]"
    }

    expect text == "{lead}{words} (so)."

    // What it gained goes again if it's moved back, even after its prose is edited.
    edited = retyped(chapter, here + 1, "{text} So.")
    expect printed(moved_to_end(edited, here + 1)).last()
      == printed(moved_to_end(chapter, here + 1)).last().map(last => "{last} So.")
  }
}

// A last note, how it reads once note 1 is gone, and then once the old note 2 is at the end.
const bare_wordings: List<(Text, Text, Text)> = [
  ("See Note 2", "See Note 1", "See Note 4"),
  ("See notes 2 and 3", "See notes 1 and 2", "See notes 1 and 4"),
  ("See notes 1 & 3", "See note 2", "See note 1"),
  ("See notes 2-3", "See notes 1-2", "See notes 1, 4"),
  ("See notes 2 through 4", "See notes 1 through 3", "See notes 1 through 2, 4"),
  ("See notes 2, 3, and 4", "See notes 1, 2, and 3", "See notes 1, 2, and 4"),
  ("See notes 1, 2, and 3", "See notes 1 and 2", "See notes 1 and 4"),
  ("See note 2 and note 3", "See note 1 and note 2", "See note 4 and note 1"),
  ("See supra note 3 & note 2", "See supra note 2 & note 1", "See supra note 1 & infra note 4"),
  (
    "See supra note 2 and note 3",
    "See supra note 1 and note 2",
    "See infra note 4 and supra note 1",
  ),
  (
    "See supra Part II and notes 2–3",
    "See supra Part II and notes 1–2",
    "See supra Part II and note 1 and infra note 4",
  ),
  (
    "See supra Part II and note 2 and note 3",
    "See supra Part II and note 1 and note 2",
    "See supra Part II and infra note 4 and supra note 1",
  ),
]

test "a bare note keeps its words, as far as its numbers allow" {
  for (written, after_removal, after_move) in bare_wordings {
    chapter = traced(["A.", "B.", "C.", "D.", "{written}."])
    expect printed(chapter)[4] == "{written}."
    expect printed(without(chapter, 1))[3] == "{after_removal}."
    expect printed(moved_to_end(without(chapter, 1), 1))[2] == "{after_move}."
  }
}

test "a note that may be another work's is left as prose" {
  for prose in [
    "See notes 2 and 3 in the opinion.",
    "See supra Part II and note 2 of the opinion.",
    "We also note 2 cases.",
    "Its note 2 is famous, and note 3 isn't.",
    "See footnote 2.",
    "See Al Bo, Lies 5 (1990) and note 2.",
    "See Al Bo, Lies (1990); id. note 2.",
    "See Al Bo, Lies (1990); Cy Do, Spies (1991); Bo, supra, at 5 and note 2.",
  ] {
    expect printed(without(traced(["A.", "B.", "C.", prose]), 1))[2] == prose
  }

  chapter = traced(["A.", "Al Bo, Lies (1990).", "C.", "Bo, supra note 2 & note 3."])
  expect printed(without(chapter, 1))[2] == "Bo, supra note 1 & note 3."
}
