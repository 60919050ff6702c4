// A reference to a case is to one of its opinions, wherever its note goes.
import test_tabs { css }
import ../../rules/house { HouseRules }
import ../../saved { read_desk }
import ../helpers/chapters {
  Step, answered, indexed, one_to_a_page, pick, printed, retyped, take_step, traced, without,
}
import ../helpers/saves { saved_before_opinions, saved_with_misreadings }
import ../helpers/tabs { note, opened }

const olmstead = "Olmstead v. United States, 277 U.S. 438"
const brandeis = "(Brandeis, J., dissenting)"

const dissent_and_court: List<Text> = [
  "{olmstead}, 478 (1928) {brandeis}.",
  "Id.",
  "Id. at 479 (warning of zeal).",
  "Olmstead, 277 U.S. at 466.",
  "Id. at 464.",
]

test "a dissent stays a dissent, and the Court's opinion the Court's" {
  var chapter = traced(dissent_and_court)
  expect printed(chapter)
    == dissent_and_court[..3] + ["Id. at 466 (majority opinion).", "Id. at 464."]
  expect indexed(chapter) == ["{olmstead} (1928): 1, 2, 3, 4, 5"]
  for first in [
    "{olmstead}, 478 (1928) {brandeis}.",
    "{olmstead}, 479 (1928) {brandeis} (warning of zeal).",
    "{olmstead}, 466 (1928).",
  ] {
    chapter = without(chapter, 1)
    expect printed(chapter)[0] == first
  }
}

test "a parenthesis that's added shows as a repair, and is in the clean copy" with test_tabs {
  tab = opened(one_to_a_page(dissent_and_court))
  expect tab.texts(css(".repairs ins")) == ["Id. at 466 (majority opinion)"]
  tab.click("Remove note 1")
  tab.reload()
  expect note(tab, 1) == "{olmstead}, 478 (1928) {brandeis}."
  tab.click("Clean copy")
  expect tab.texts(css("#proof-4 .footnotes p")) == ["3. Id. at 466 (majority opinion)."]
}

const opinions: List<Text> = [
  "Harlan, J., concurring",
  "Brandeis, J. dissenting",
  "Roberts, C.J., concurring in part and dissenting in part",
  "Kennedy, J., concurring in part, dissenting in part",
  "Black and Douglas, JJ., concurring in the judgment",
  "Scalia, J., joined by Thomas, J., dissenting",
  "Scalia, J., dissenting, joined by Thomas, J.",
  "Sotomayor, J., dissenting from denial of certiorari",
  "Van Devanter, J., specially concurring",
  "Justice O’Connor, dissenting",
  "dissenting opinion of Holmes, J.",
  "plurality opinion",
  "opinion of Roberts, C.J.",
  "opinion of Roberts, C. J.",
  "opinion of Holmes",
  "opinion of Justice Powell",
  "opinion of the Chief Justice",
  "opinion of Stewart, Powell & Stevens, JJ.",
  "opinion of Breyer, J., joined by Kagan, J.",
  "opinion of Stevens, J. respecting denial of certiorari",
  "opinion of the Court by Roberts, C.J.",
  "joint opinion of O’Connor, Kennedy, and Souter, JJ.",
]

const courts_own: List<Text> = [
  "majority opinion",
  "opinion of the Court",
  "opinion of the court",
  "Opinion of the Court",
]

const other_parentheses: List<Text> = [
  "(Harlan, J.)",
  "(per curiam)",
  "(dissenting from that view)",
  "(noting that Justice Harlan, concurring, disagreed)",
  "(Two judges were dissenting)",
  "(“Holmes, dissenting, said so”)",
  "(discussing the plurality opinion)",
  "(criticizing the opinion of the Court)",
  "(quoting the opinion of Roberts, C.J.)",
  "(opinion of counsel)",
  "(opinion of the Court of Appeals)",
  "(opinion of the Attorney General)",
  "(opinion of the Department of Justice)",
  "(opinion of May 2, 1990)",
  "(emphasis added) (Harlan, J., concurring)",
]

// What an id. after this note says, once that note is gone.
fn id_after(note: Str) -> Text {
  printed(without(without(traced(["{olmstead} (1928).", note, "Id. at 9."]), 1), 1))[0]
}

test "an id. takes just the parentheses that name an opinion, after any form of reference" {
  for reference in ["{olmstead}, 5 (1928)", "Olmstead, 277 U.S. at 478", "Olmstead, supra", "Id."] {
    for opinion in opinions {
      for rest in [")", ") (same)", "; emphasis added)", ", citing id. at 3)"] {
        expect id_after("{reference} ({opinion}{rest}.").ends_with(", 9 (1928) ({opinion}).")
      }
    }

    for other in other_parentheses + courts_own.map(it => "({it})") {
      expect (other, id_after("{reference} {other}.")) == (other, "{olmstead}, 9 (1928).")
    }
  }
}

test "a stray comma or an archive link doesn't part a reference from its opinion" {
  for between in [",", " [https://perma.cc/A-1]"] {
    expect id_after("Id. at 5{between} {brandeis}.") == "{olmstead}, 9 (1928) {brandeis}."
  }
}

test "nor does en banc or per curiam" {
  graham = "United States v. Graham, 824 F.3d 421"
  wynn = "(Wynn, J., dissenting)"
  for between in ["(en banc)", "(per curiam)", "(en banc) (per curiam)"] {
    notes: List<Text> = ["{graham}, 441 (4th Cir. 2016) {between} {wynn}.", "Id. at 442."]
    expect printed(traced(notes)) == notes
    expect printed(without(traced(notes), 1)) == ["{graham}, 442 (4th Cir. 2016) {wynn}."]
    expect id_after("Id. {between} (emphasis added) {wynn}.") == "{olmstead}, 9 (1928)."
  }
}

test "only a case has opinions" {
  chapter = traced(["Al Bo, Lies 5 (1990) {brandeis}.", "Id.", "Bo, supra note 1, at 6."])
  expect printed(without(chapter, 1)) == ["Al Bo, Lies 5 (1990).", "Id. at 6."]
}

test "an edit changes the opinion of the reference that it retypes, and of no other" {
  chapter = traced(dissent_and_court)
  expect printed(retyped(chapter, 1, "{olmstead}, 478 (1928)."))[1..] == [
    "Id. {brandeis}.",
    "Id. at 479 (warning of zeal).",
    "Id. at 466 (majority opinion).",
    "Id. at 464.",
  ]
  expect printed(retyped(chapter, 4, "Id. at 466."))[3..]
    == ["Id. at 466.", "Id. at 464 (majority opinion)."]
}

test "a parenthesis that an edit leaves alone still goes when it's not needed" {
  chapter = retyped(traced(dissent_and_court), 4, "But see id. at 466 (majority opinion).")
  expect printed(chapter)[3] == "But see id. at 466 (majority opinion)."
  expect printed(without(without(without(chapter, 1), 1), 1))[0]
    == "But see {olmstead}, 466 (1928)."
}

test "a query's answer takes the opinion that's named after it now" {
  chapter = traced([
    "Al Bo, Lies (1990); {olmstead}, 478 (1928) {brandeis}.",
    "Id. (Holmes, J., dissenting).",
  ])
  for (typed, meant) in [(" (Stone, J., dissenting)", "(Stone, J., dissenting)"), ("", brandeis)] {
    edited = answered(retyped(chapter, 2, "[query: Id.]{typed}."), 0)
    expect printed(edited)[1] == "Olmstead, 277 U.S. at 478 {meant}."
  }
}

test "an older chapter opens with the opinions that its author meant" {
  chapter = (read_desk(saved_before_opinions) else panic("it can be read")).chapter
  expect printed(chapter) == [
    "{olmstead}, 478 (1928) {brandeis}.",
    "Id.",
    "Id. at 466 (majority opinion).",
    "Id. at 464; Katz v. United States, 389 U.S. 347 (1967).",
    "[query: Id. at 361] (Harlan, J., concurring).",
    "[query: Id. at 362].",
    "Doe v. Roe, 910 F.2d 200, 204 (9th Cir. 1990), cert. denied, 500 U.S. 901 (1991).",
    "Fed. R. Evid. 702.",
    "Id. at 704.",
    "Civil Rights Act of 1964, Pub. L. No. 88-352, § 703, 78 Stat. 241, 255.",
    "Id. § 704.",
    "See note 2.",
  ]
  expect printed(without(chapter, 1))[0] == "{olmstead}, 478 (1928) {brandeis}."
  expect printed(without(answered(chapter, 0), 5))[4]
    == "Katz, 389 U.S. at 362 (Harlan, J., concurring)."
}

const roe = "Roe v. Wade, 410 U.S. 113"

test "the opinion of the Court isn't the dissent before it" {
  notes: List<Text> = [
    "{roe}, 171 (1973) (Rehnquist, J., dissenting).",
    "Id. at 153 (opinion of the Court).",
    "Id. at 154.",
  ]
  chapter = traced(notes)
  expect printed(chapter) == notes
  expect printed(without(chapter, 1))[0] == "{roe}, 153 (1973) (opinion of the Court)."
  expect printed(without(without(chapter, 1), 1)) == ["{roe}, 154 (1973)."]
}

test "the opinion of a judge isn't the Court's" {
  roberts = "(opinion of Roberts, C.J.)"
  notes: List<Text> = [
    "NFIB v. Sebelius, 567 U.S. 519, 650 (2012) (Scalia, J., dissenting).",
    "NFIB, 567 U.S. at 561 {roberts}.",
    "Id. at 562.",
    "Id. at 563 (criticizing the opinion of the Court).",
  ]
  chapter = traced(notes)
  expect printed(chapter) == [notes[0], "Id. at 561 {roberts}.", notes[2], notes[3]]
  expect printed(without(chapter, 2))[1..] == ["Id. at 562 {roberts}.", notes[3]]
  expect printed(without(without(chapter, 2), 2))[1]
    == "Id. at 563 {roberts} (criticizing the opinion of the Court)."
}

// What a reader takes the opinion in this note for, if it's an id. after `last`.
fn taken_for(note: Str, last: Str) -> Text {
  named = (opinions + courts_own).filter(it => note.contains("({it})"))
  expect named.size <= 1
  opinion = named.first() else return if note.starts_with("I") { last } else { courts_own[0] }
  if courts_own.has(opinion) { courts_own[0] } else { opinion }
}

test "however notes are rearranged, each names one opinion at most, and reads as it did" (
  drawn: List<(Bool, u8?)>,
  steps: List<Step>,
  rules: HouseRules,
) {
  var notes: List<Text> = ["{roe} (1973)."], meant: List<Text> = [courts_own[0]]
  for (is_id, choice) in drawn.first_items(6) {
    named = choice.map(it => " ({pick(opinions + courts_own + courts_own, it)})") else ""
    notes.push("{if is_id { "Id." } else { "Roe, 410 U.S." }} at 15{notes.size}{named}.")
    meant.push(taken_for(notes[notes.size - 1], meant[meant.size - 1]))
  }

  var chapter = traced(notes), last = ""
  for step in steps { take_step(edit chapter, step) }
  numbers = chapter.passages().filter_map(passage => passage.note?.pasted_as)
  for i, note in printed(chapter, rules) {
    last = taken_for(note, last)
    expect (note, last) == (note, meant[numbers[i] - 1])
  }
}

test "a saved chapter opens as it was, and an edit reads only what's retyped" {
  chapter = (read_desk(saved_with_misreadings) else panic("it can be read")).chapter
  notes: List<Text> = [
    "Clean Air Act § 111(d), 42 U.S.C. § 7411(d) (2018).",
    "42 U.S.C. § 112(b) (2018).",
    "Jane Doe, Post (Jan. 5, 2020), https://a.org/1.",
    "Id.",
    "{roe}, 171 (1973) (Rehnquist, J., dissenting).",
    "Id. at 153 (opinion of the Court).",
    "Id. at 167 (majority opinion) (opinion of Stewart, J.).",
    "Terry v. Ohio, 392 U.S. 1, 9 (1968) (“See Roe, 410 U.S. at 154. So.”).",
    `Terry, 392 U.S. at 11 ("That is settled. Id. at 353.").`,
    "Al Bo, “Lies,” 7 Yale L.J. 5 (1990). Restatement of Torts § 6 cmt. c (1977).",
    "Id.",
  ]
  expect printed(chapter) == notes
  for i, note in notes {
    edited = retyped(chapter, i + 1, "It is so. {note}")
    expect printed(edited)[i] == "It is so. {note}" and indexed(edited) == indexed(chapter)
  }

  mended = retyped(chapter, 7, "Id. at 167 (opinion of Stewart, J.).")
  expect printed(mended)[6] == "Id. at 167 (opinion of Stewart, J.)."
}
