// Rules have no pages, so a number after an id. is another rule of the same set.
import ../helpers/chapters { answered, indexed, printed, traced, without }

test "an id. after a rule is indexed under the rule that it names" {
  chapter = traced([
    "Fed. R. Evid. 702.",
    "Id. at 704.",
    "Fed. R. Civ. P. 12(b)(6).",
    "Id. 56(a).",
    "Id.",
    "Fed. R. Civ. P. 12(c).",
  ])
  expect printed(chapter) == [
    "Fed. R. Evid. 702.",
    "Fed. R. Evid. 704.",
    "Fed. R. Civ. P. 12(b)(6).",
    "Fed. R. Civ. P. 56(a).",
    "Id.",
    "Fed. R. Civ. P. 12(c).",
  ]
  expect indexed(chapter) == [
    "Fed. R. Civ. P. 12: 3, 6",
    "Fed. R. Civ. P. 56: 4, 5",
    "Fed. R. Evid. 702: 1",
    "Fed. R. Evid. 704: 2",
  ]
}

const sets: List<Text> = [
  "Fed. R. Evid.", "Fed. R. Bankr. P.", "Sup. Ct. R.", "9th Cir. R.", "Tex. R. Civ. P.",
  "Ohio Evid. R.",
]

// A rule, and a place in it.
const places: List<(Text, Text)> = [
  ("704", "704"),
  ("12", "12(b)(6)"),
  ("12", "12(b)(1)–(3)"),
  ("26", "26(a)(1)(A)(viii)"),
  ("23.1", "23.1(a)"),
  ("166a", "166a"),
  ("401–403", "401–403"),
]

test "however an id. names a rule, it's that rule of the same set" {
  for set in sets {
    for (rule, place) in places {
      for id in ["Id. at ", "Id., at ", "Id. ", "Id. R. ", "Id. at R. ", "Id. Rule ", "Ibid. r. "] {
        notes: List<Text> = ["See {set} 7(a).", "{id}{place} (same).", "Id."]
        chapter = traced(notes)
        expect printed(chapter) == [notes[0], "{set} {place} (same).", "Id."]
        expect indexed(chapter) == ["{set} 7: 1", "{set} {rule}: 2, 3"]
        expect printed(without(chapter, 2))[1] == "{set} {place}."
        expect indexed(traced(printed(chapter))) == indexed(chapter)

        // An answer to a query comes to the same.
        mixed = answered(traced(["Al Bo, Lies (1990); {set} 7(a)."] + notes[1..]), 0)
        expect printed(mixed)[1..] == printed(chapter)[1..]
      }
    }
  }
}

test "a rule is in full unless a bare id. will do, whatever name it's given" {
  rule = "Fed. R. Civ. P. 12"
  chapter = traced(["{rule}(b).", "Id. at 12(c).", "{rule}(c).", "{rule}."])
  expect printed(chapter) == ["{rule}(b).", "{rule}(c).", "Id.", "{rule}."]
  expect indexed(chapter) == ["{rule}: 1, 2, 3, 4"]

  named = "{rule} [hereinafter Defenses]."
  expect printed(traced([named, "Id. at 56.", "Defenses, supra note 1."]))
    == [named, "Fed. R. Civ. P. 56.", named]
}

test "an id. that names a rule is queried after anything but a rule" {
  for first in ["Al Bo, Lies 5 (1990)", "18 U.S.C. § 5", "Katz v. Ohio, 1 U.S. 2 (1967)"] {
    expect printed(traced(["{first}.", "Id. R. 704."]))[1] == "[query: Id. R. 704]."
  }
}

test "an initial, or prose about a rule, isn't taken for one" {
  for note in [
    "Al Bo, Life of J. R. Ewing 5 (1990).",
    "Id. Rule 12 says otherwise.",
    "See R. 45.",
  ] {
    expect traced(["Al Bo, Lies (1990).", note]).sources.all(source => source.kind == :book)
    expect printed(traced(["Al Bo, Lies (1990).", note]))[1] == note
  }
}
