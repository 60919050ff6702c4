// Marked words that take in one full citation correct its source.
import ../../amending/marking { Refusal }
import ../../rules/chapter { Chapter }
import ../helpers/chapters {
  indexed, marked, merged, moved_to_end, offered, printed, retyped, traced, unread_words, without,
}

const parents = "Parents Involved in Cmty. Schs. v. Seattle Sch. Dist. No. 1, 551 U.S. 701"
const terry = "Terry v. Ohio, 392 U.S. 1"

const cut_short: List<Text> = [
  "{parents}, 720 (2007).",
  "Id. at 748.",
  "{terry}, 21 (1968).",
  "Parents Involved, 551 U.S. at 730.",
]

fn corrected(chapter: Chapter, number: Int = 1, pin: Str = "720") -> Chapter {
  marked(chapter, number, "{parents}, 720 (2007)", pin, :case, "Parents Involved")
}

test "a case whose name was cut short is corrected, and its queries are settled" {
  pasted = traced(cut_short)
  expect indexed(pasted)[0].starts_with("Schs. v. Seattle") and offered(pasted).size == 2
  expect marked(pasted, 1, "Parents Involved in Cmty. Schs.", "", :case) fails Refusal.cuts(_)

  // The reference keeps its pinpoint, whether or not that's picked.
  expect corrected(pasted, pin: "701") fails Refusal.other_pin("720")
  for chapter in [corrected(pasted), corrected(pasted, pin: "")] {
    expect printed(chapter) == cut_short and unread_words(chapter) == []
    expect indexed(chapter) == ["{parents} (2007): 1, 2, 4", "{terry} (1968): 3"]
    expect printed(without(chapter, 1))[0] == "{parents}, 748 (2007)."
  }
}

test "the same words are taken in wherever else they were left behind, even after a move" {
  pasted = traced(
    cut_short[..3] + [
      "See {parents}, 725 (2007) (plurality opinion).",
      "Id. at 726.",
      "Parents Involved in Cmty. Schs., 551 U.S. at 730; {terry}.",
    ]
  )

  expect printed(corrected(pasted))[3..] == [
    "See Parents Involved, 551 U.S. at 725 (plurality opinion).",
    "Id. at 726.",
    "Id. at 730 (majority opinion); Terry, 392 U.S. 1.",
  ]
  expect printed(corrected(moved_to_end(pasted, 1), 6))
    == printed(moved_to_end(corrected(pasted), 1))

  nameless = marked(pasted, 1, "{parents}, 720 (2007)", "720", :case)
  expect printed(nameless)[3].starts_with("See Parents Involved in Cmty. Schs., 551 U.S. at 725")
}

test "words can be added after a citation, and its history and opinion stay what they were" {
  doe = "Doe v. Roe, 910 F.2d 200"
  denied = "cert. denied, 500 U.S. 901 (1991)"
  pasted =
    traced(["{doe}, 200 (9th Cir. 1990), {denied} (en banc) (Bo, J., dissenting).", "Id. at 204."])
  chapter = marked(pasted, 1, printed(pasted)[0], "", :case)
  expect printed(chapter)[0] == printed(pasted)[0]
  expect printed(without(chapter, 1))
    == ["{doe}, 204 (9th Cir. 1990), {denied} (en banc) (Bo, J., dissenting)."]
}

test "a pinpoint that was read as part of the title can be picked out, and the rows become one" {
  pasted = traced([
    "Al Bo, Lies Part Two (1990).",
    "Id.",
    "Al Bo, Lies Part Six (1990).",
    "{terry}; Bo, supra note 1.",
  ])

  first = marked(pasted, 1, "Al Bo, Lies Part Two (1990)", "Part Two", :book)
  both = marked(first, 3, "Al Bo, Lies Part Six (1990)", "Part Six", :book)
  expect indexed(both)[1..] == ["Al Bo, Lies (1990): 1, 2, 3, 4"]
  expect printed(both) == printed(pasted)[..2] + ["Id. at Part Six."] + printed(pasted)[3..]
}

test "a correction into a wording that has been merged leads to the row that was kept" {
  pasted = traced(["Al Bo, Lies (1990).", "Al Bo, Fibs (1990).", "Al Bo, Fibs Part Six (1990)."])
  chapter = merged(pasted, "Lies", "Fibs (1990)")
  expect indexed(marked(chapter, 3, "Al Bo, Fibs Part Six (1990)", "Part Six", :book))
    == ["Al Bo, Lies (1990): 1, 2, 3"]
}

test "legislation keeps its section, with the marked words around it" {
  for (law, pin, after, row, promoted) in [
    (
      "18 U.S.C. § 2511(1)",
      "§ 2511(1)",
      "Id. § 2511(2).",
      "18 U.S.C. § 2511",
      "18 U.S.C. § 2511(2)",
    ),
    ("Fed. R. Evid. 702(a)", "", "Id. at 702(b).", "Fed. R. Evid. 702", "Fed. R. Evid. 702(b)"),
    (
      "Pub. L. No. 88-352, § 703, 78 Stat. 241, 255",
      "255",
      "Id. § 706.",
      "Pub. L. No. 88-352, 78 Stat. 241",
      "Pub. L. No. 88-352, § 706, 78 Stat. 241",
    ),
  ] {
    words = "former {law} (repealed)"
    chapter = marked(traced(["See {words}.", after]), 1, words, pin, :statute)
    expect printed(chapter)[0] == "See {words}."
      and indexed(chapter) == ["former {row} (repealed): 1, 2"]
    expect printed(without(chapter, 1)) == ["former {promoted} (repealed)."]
  }
}

test "a treatise that was taken for a code has one row once its sections are picked" {
  torts = "Restatement (Second) of Torts"
  pasted = traced(["{torts} § 652B.", "{terry}; {torts} § 652D."])
  first = marked(pasted, 1, "{torts} § 652B", "§ 652B", :other)
  expect indexed(marked(first, 2, "{torts} § 652D", "§ 652D", :other))[1..] == ["{torts}: 1, 2"]
}

test "a correction outlasts edits, until its own name is typed over" {
  chapter = corrected(traced(cut_short))
  for typed in [
    "See {parents}, 720 (2007).",
    "{parents}, 721 (2008).",
    "{parents} (2007) [www.a.b].",
  ] {
    expect printed(retyped(chapter, 1, typed)) == [typed] + cut_short[1..]
  }

  for typed in [
    "{parents}, 729, 127 S. Ct. 2738 (2007).",
    "Schs. v. Seattle, 551 U.S. 701, 729 (2007).",
  ] {
    expect printed(retyped(chapter, 3, typed)) == cut_short[..2] + ["Id. at 729.", "Id. at 730."]
  }

  respelled = "{parents.replace("Involved", "Concerned")}, 720 (2007)"
  edited = retyped(chapter, 1, "{respelled}.")
  expect printed(edited)[0] == "{respelled}."
  expect printed(without(marked(edited, 1, respelled, "720", :case), 1))[0]
    == "{respelled.replace("720", "748")}."

  former = marked(
    traced(["See former 18 U.S.C. § 5(a) (old)."]),
    1,
    "former 18 U.S.C. § 5(a) (old)",
    "",
    :statute,
  )
  expect printed(retyped(former, 1, "See former 18 U.S.C. § 5(b) (old)."))
    == ["See former 18 U.S.C. § 5(b) (old)."]
}
