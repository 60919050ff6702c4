// Which form is the author's, and how it prints once it's kept.
import ./rules/house { HouseRules }
import ./tests/helpers/chapters {
  answered, citation_in, indexed, kept, let_go, marked, merged, moved_to_end, named, printed,
  retyped, traced, without,
}

const katz = "Katz v. United States, 389 U.S. 347"
const terry = "Terry v. Ohio, 392 U.S. 1, 21 (1968)."
const reich = "Charles A. Reich, The New Property, 73 Yale L.J. 733, 740 (1964)."
const ely = "John Hart Ely, Democracy and Distrust"
const act = "Civil Rights Act of 1964, Pub. L. No. 88-352"
const no_ids = HouseRules { id_use: :not_at_all }

fn offer(chapter: Chapter, number: Int, rules: HouseRules = HouseRules {}) -> Shape? {
  form_to_keep(citation_in(chapter, number, rules), chapter.sources)
}

test "a kept id. outranks the house's limits, and takes its word" {
  chapter = traced(["{ely} 12 (1980).", "Id. at 13.", "Id. at 14."])
  expect printed(chapter, no_ids)[1..] == ["Ely, supra note 1, at 13.", "Ely, supra note 1, at 14."]
  with_id = kept(chapter, 2, no_ids)
  expect printed(with_id, no_ids)[1..] == ["Id. at 13.", "Ely, supra note 1, at 14."]
  expect printed(with_id, HouseRules { ..no_ids, id_word: :ibid })[1] == "Ibid. at 13."
  expect printed(with_id, HouseRules { id_crosses_pages: false }) == printed(with_id, no_ids)
}

test "a run of id.s is counted as it prints, and a supra still names the first note" {
  three = HouseRules { id_use: :three_running }
  notes: List<Text> = [
    "{ely} 12 (1980).",
    "Id. at 13.",
    "{ely} 14 (1980).",
    "Id. at 15.",
    "Id. at 16.",
    terry,
    "Ely, supra note 1, at 17.",
  ]
  expect printed(traced(notes), three)[2..5]
    == ["Id. at 14.", "Id. at 15.", "Ely, supra note 1, at 16."]
  expect printed(kept(traced(notes), 3, three), three) == notes

  // A kept id. is one of the three.
  run = traced(["{ely} 12 (1980)."] + List.filled(5, Text("Id.")))
  expect printed(kept(run, 5, three), three)[4..] == ["Id.", "Ely, supra note 1, at 12."]
}

test "a case's kept short form outranks the five-note rule and the house's form for cases" {
  notes = [Text("{katz}, 351 (1967).")]
    + List.filled(5, Text("This is only an aside."))
    + ["Katz, 389 U.S. at 353."]
  by_supra = HouseRules { case_form: :supra }
  expect printed(traced(notes))[6] == "{katz}, 353 (1967)."
  chapter = kept(traced(notes), 7)
  expect printed(chapter) == notes and printed(chapter, by_supra) == notes
  expect printed(let_go(chapter, 7), by_supra)[6] == "{katz}, 353 (1967)."
  expect let_go(chapter, 7) == traced(notes)
}

test "a kept form names its opinion where it has to, and so does the id. after it" {
  chapter = traced([
    "{katz}, 351 (1967).",
    "Katz, 389 U.S. at 361 (Harlan, J., concurring).",
    "Id. at 362.",
    "{katz}, 353 (1967).",
    "Id. at 354.",
  ])
  expect printed(without(kept(chapter, 3, no_ids), 2), no_ids)[1]
    == "Id. at 362 (Harlan, J., concurring)."
  expect printed(moved_to_end(kept(chapter, 4), 3))[2..]
    == ["{katz}, 353 (1967).", "Id. at 354.", "Id. at 362 (Harlan, J., concurring)."]
}

test "only a repair that changed the form can be turned down" {
  before: List<Text> = ["{katz}, 351 (1967).", reich, terry]
  for (note, shape) in [
    ("{katz}, 353 (1967).", some(Shape.full)),
    ("{katz}.", some(Shape.full)),
    ("Katz, supra note 1, at 353.", some(Shape.supra)),
    ("Katz, op. cit.", some(Shape.supra)),
    ("Supra note 1, at 353.", some(Shape.supra)),
    ("Terry, 392 U.S. 1, 22.", some(Shape.reporter)),
    ("Terry, supra, 392 U.S. at 22.", some(Shape.reporter)),
    ("Terry at 22.", some(Shape.reporter)),
    ("Reich, 73 Yale L.J. at 741.", some(Shape.reporter)),
    ("Katz, 389 U.S. 347, 353.", none),
    ("Katz at 353.", none),
    ("389 U.S. at 353.", none),
    ("Reich at 741.", none),
    ("Reich, supra note 1, at 741.", none),
    ("Ibid.", none),
    ("Id. at 21.", none),
    ("See supra note 1.", none),
    ("Posner, supra, at 5.", none),
  ] {
    expect (note, offer(traced(before + [note]), 4)) == (note, shape)
  }

  // The first is rewritten with the fuller wording that the second gives.
  expect offer(traced(["{katz}.", "{katz}, 353 (1967)."]), 1) is none
}

test "each of these prints as it was pasted, once it's kept" {
  for (first, second) in [
    ("{katz} (1967).", "Katz, 389 U.S. 347."),
    ("Doe v. Roe, 2015 WL 1234, at *3 (D. Del. 2015).", "Doe, 2015 WL 1234, at *4."),
    ("Marbury v. Madison, 1 Cranch 137, 177 (1803).", "Marbury, 1 Cranch at 170."),
    (reich, "Reich, 73 Yale L.J. at 741."),
    ("12 F.3d 45, 47 (2d Cir. 1993).", "12 F.3d at 50."),
    ("12 F.3d 45, 47 (2d Cir. 1993).", "Supra note 1, at 50."),
    ("12 F.3d 45, 47 (2d Cir. 1993).", "See supra note 1, at 50."),
    ("18 U.S.C. § 2703(a) (2018).", "18 U.S.C. § 2703(d) (2018)."),
    ("Fed. R. Evid. 702.", "Fed. R. Evid. 702."),
    ("{act}, § 703, 78 Stat. 241, 255.", "Civil Rights Act of 1964, § 706, 78 Stat. at 259."),
    ("Pub. L. No. 88-352, § 703, 78 Stat. 241, 255.", "Pub. L. No. 88-352, 78 Stat. at 259."),
  ] {
    chapter = traced([first, second])
    expect printed(chapter)[1] != second
    expect printed(kept(chapter, 2))[1] == second
  }
}

test "an answered query has the form that it was written in" {
  listed = "{terry.trim_suffix(".")}; {katz} (1967)."
  expect offer(answered(traced([listed, "Id. at 353."]), 0), 2) == Shape.id
  expect offer(traced([listed, "Id. at 353."]), 2) is none

  editions: List<Text> = ["18 U.S.C. § 2703 (1994).", "18 U.S.C. § 2703 (2018)."]
  expect offer(answered(traced(editions + ["18 U.S.C. § 2703(d)."]), 1), 3) == Shape.full
}

test "the author's form is still known after marking, naming and merging" {
  carta = marked(
    traced(["See Magna Carta cl. 39.", "Aside."]),
    1,
    "Magna Carta cl. 39",
    "cl. 39",
    :statute,
  )
  expect printed(kept(retyped(carta, 2, "See Magna Carta cl. 40."), 2))[1]
    == "See Magna Carta cl. 40."

  tract = named(traced(["{ely} 12 (1980).", "Aside."]), "Ely", "the tract")
  renamed = named(retyped(tract, 2, "See the tract, supra, at 5."), "Ely", "Distrust")
  expect printed(kept(renamed, 2))[1] == "See Distrust, supra note 1, at 5."

  by_volume =
    retyped(named(traced([terry, "Aside."]), "Terry", "Frisk"), 2, "Frisk, 392 U.S. 1, 5.")
  expect printed(kept(named(by_volume, "Terry", "Stop"), 2))[1] == "Stop, 392 U.S. at 5."

  reports = traced([
    "Marbury v. Madison, 5 U.S. 137 (1803).",
    "Marbury v. Madison, 1 Cranch 137, 177 (1803).",
    "Marbury, 1 Cranch at 170.",
  ])
  expect printed(kept(merged(reports, "5 U.S.", "Cranch"), 3))[2] == "Marbury, 5 U.S. at 170."
  expect printed(merged(kept(reports, 3), "5 U.S.", "Cranch"))[2] == "Marbury, 5 U.S. at 170."
}

test "a first appearance is in full whatever is kept, and the form comes back after it" {
  chapter = kept(traced([reich, "Reich, supra note 1, at 741."]), 2)
  moved = moved_to_end(chapter, 1)
  expect printed(moved) == [reich.replace("740", "741"), "Id. at 740."]
  expect printed(moved_to_end(moved, 1)) == printed(chapter)
}

test "a kept id. gives way wherever it would lead to another source or pinpoint" {
  chapter = kept(traced(["{ely} 12 (1980).", "Id. at 13.", terry]), 2, no_ids)
  expect printed(moved_to_end(chapter, 2))[2] == "Ely, supra note 1, at 13."
  expect printed(retyped(chapter, 1, "{terry} {ely} 12 (1980)."))[1] == "Ely, supra note 1, at 13."

  whole = kept(traced(["{ely} (1980).", "Id.", "Id. at 13."]), 2, no_ids)
  expect printed(moved_to_end(whole, 2))[2] == "Ely, supra note 1."

  rule = traced(["Fed. R. Evid. 702.", "Id. at 702(a)."])
  expect printed(kept(rule, 2))[1] == "Fed. R. Evid. 702(a)."
}

test "a kept short form gives way if it fits two sources, or there's nothing to word it with" {
  chapter = kept(traced(["Al Bo, Spies (1991).", "Bo, supra note 1, at 5."]), 2)
  expect printed(retyped(chapter, 1, "Al Bo, Spies (1991); Al Bo, Lies (1990)."))[1]
    == "Al Bo, Spies 5 (1991)."

  code = traced(["Stored Communications Act, 18 U.S.C. § 2703.", "Supra note 1, § 2703(d)."])
  expect printed(kept(code, 2)) == printed(code) and indexed(kept(code, 2)) == indexed(code)

  // With its pinpoint dropped, this would be "Supra note 1", which cites no source.
  nameless = kept(traced(["12 F.3d 45 (1993).", "13 F.3d 7 (1993).", "Supra note 2, at 9."]), 3)
  expect printed(merged(nameless, "12 F.3d", "13 F.3d", pins_carry: false))[2] == "Id."
}

// Whether each citation in the note with this number is kept.
fn kept_in(chapter: Chapter, number: Int) -> List<Bool> {
  chapter.entries().filter(it => it.note == number).map(it => it.kept is not none)
}

test "an edit around a kept citation keeps it, and retyping it doesn't" {
  chapter =
    kept(traced([reich, terry, "Reich, supra note 2, at 741.", "Terry, supra note 2, at 22."]), 4)
  edited = retyped(chapter, 4, "See Terry, supra note 2, at 22.")
  expect printed(edited)[3] == "See Terry, supra note 2, at 22."
  again = retyped(edited, 4, "See Terry, supra note 2, at 23.")
  expect printed(again)[3] == "See Terry, 392 U.S. at 23." and kept_in(again, 4) == [false]
  expect offer(again, 4) == Shape.supra

  expect kept_in(retyped(chapter, 4, "Terry, supra note 2, at 22–23."), 4) == [false]
  expect kept_in(retyped(chapter, 4, "Terry, supra, at 22."), 4) == [false]
  expect kept_in(retyped(chapter, 4, "{katz} (1967); Terry, supra note 2, at 22."), 4)
    == [false, true]
}

test "a kept id. may lose its capital, or follow another pinpoint, but not another source" {
  chapter = kept(traced([terry, "Id. at 22."]), 2, no_ids)
  for note in ["See id. at 22.", "Id. at 22 (Harlan, J., concurring)."] {
    expect printed(retyped(chapter, 2, note, no_ids), no_ids)[1] == note
  }

  expect kept_in(retyped(chapter, 2, "{reich} Id. at 22.", no_ids), 2) == [false, false]
  bare = kept(traced([terry, "Id."]), 2, no_ids)
  expect printed(retyped(bare, 2, "Terry, 392 U.S. at 30. Id.", no_ids), no_ids)[1]
    == "Terry, 392 U.S. at 30. Id."
}

test "a kept form outlasts an edit that's made while it has given way" {
  chapter = moved_to_end(kept(traced([reich, "Reich, supra note 1, at 741."]), 2), 1)
  edited = retyped(chapter, 1, "See {printed(chapter)[0]}")
  expect printed(moved_to_end(edited, 1))[1] == "See Reich, supra note 1, at 741."
}

test "a kept form outlasts a change to the opinion that the page added" {
  chapter = kept(traced([terry, "Id. at 31 (Harlan, J., concurring).", "Id. at 32."]), 3, no_ids)
  shown = without(chapter, 2)
  expect printed(shown, no_ids)[1] == "Id. at 32 (Harlan, J., concurring)."
  for note in [
    "Id. at 32 (Harlan, J., concurring). So.",
    "Id. at 32 (White, J., concurring).",
    "Id. at 32.",
  ] {
    expect printed(retyped(shown, 2, note, no_ids), no_ids)[1] == note
  }
}

test "of two citations that read alike, the choice stays with its own" {
  supra = "Ely, supra note 1, at 13"
  chapter = kept(traced(["{ely} 12 (1980).", terry, "See {supra}. It is so. But see {supra}."]), 3)
  for (note, is_kept) in [
    ("Cf. {supra} (dictum). See also {supra}.", [false, true].list()),
    ("But see {supra}.", [true].list()),
    ("See {supra}. It is so.", [false].list()),
    ("See {supra}. It is so. But see Ely, supra note 1, at 14.", [false, false].list()),
    ("See Ely, supra note 1, at 14. It is so. But see {supra}.", [false, true].list()),
    ("Cf. {supra}. See {supra}. It is so. But see {supra}.", [false, false, true].list()),
    ("See {supra}. It is so. But see {supra}. Cf. {supra}.", [false, true, false].list()),
  ] {
    expect kept_in(retyped(chapter, 3, note), 3) == is_kept
  }
}
