// An act numbers its sections in one way, and the code that it's printed in has another.
import test_tabs { css }
import ../../amending/answering { answer }
import ../../rules/chapter { Chapter }
import ../../rules/house { HouseRules }
import ../helpers/chapters {
  answered, indexed, marked, named, offered, one_to_a_page, pick, printed, retyped, traced, without,
}
import ../helpers/tabs { note, opened }

const clean_air: List<Text> = [
  "Clean Air Act § 111(d), 42 U.S.C. § 7411(d) (2018).",
  "Id.",
  "Id. § 112(b), 42 U.S.C. § 7412(b) (2018).",
  "National Environmental Policy Act of 1969 § 102, 42 U.S.C. § 4332 (2018).",
  "Id. § 4332(C).",
  "18 U.S.C. § 2703 (2018).",
  "Id. § 2701(a).",
]

test "an id. to what may be the act's section is queried, and isn't indexed as the code's" {
  chapter = traced(clean_air)
  var expected = copy clean_air
  expected[2] = "[query: Id. § 112(b)], 42 U.S.C. § 7412(b) (2018)."
  expected[6] = "18 U.S.C. § 2701(a) (2018)."
  expect printed(chapter) == expected
  expect offered(chapter) == ["42 U.S.C. § 112(b) (2018)"]
  expect indexed(chapter) == [
    "18 U.S.C. § 2701 (2018): 7",
    "18 U.S.C. § 2703 (2018): 6",
    "42 U.S.C. § 4332 (2018): 4, 5",
    "42 U.S.C. § 7411 (2018): 1, 2",
    "42 U.S.C. § 7412 (2018): 3",
  ]

  expected[2] = "Clean Air Act § 112(b), 42 U.S.C. § 7412(b) (2018)."
  mended = retyped(chapter, 3, expected[2])
  expect printed(mended) == expected and offered(mended) == []
}

test "the editor can say that it's the code's section after all" with test_tabs {
  tab = opened(one_to_a_page(clean_air[..2] + ["Id. § 7412(b).", "Id."]))
  tab.reload()
  expect tab.texts(css("#note-3 .choice")) == ["42 U.S.C. § 7412(b) (2018)"]
  tab.click(css("#note-3 .choice"))
  expect note(tab, 3) == "42 U.S.C. § 7412(b) (2018)." and note(tab, 4) == "Id."
}

// What may come before a code's citation. The first of these end with a section and a comma.
const with_section: List<Text> = [
  "Clean Air Act § 111(d), ",
  "Pub. L. No. 91-604, § 4(a)(1)–(2), ",
  "Clean Air Act §§ 111, 113 to 115, ",
  "Clean Air Act §111(a), (d), ",
  "Clean Air Act § 101 et seq., ",
  "The rule is in section 111(d), ",
]

const without_section: List<Text> = [
  "",
  "Clean Air Act, ",
  "Clean Air Act of 1970, ",
  "Its § 111 was soon amended, ",
  "Its § 111 is codified at ",
]

// Each code's name, and what follows a section of it.
const codes: List<(Text, Text)> = [
  ("42 U.S.C.", " (2018)"),
  ("40 C.F.R.", ""),
  ("Cal. Corp. Code", " (West 2020)"),
]

// What may follow "Id.", and the section of the code that it names.
const pins: List<(Text, Text)> = [
  ("", ""),
  ("", ""),
  (" § 7411", "7411"),
  (" § 7411(a)(2)", "7411"),
  (" § 111(a)", "111"),
  (" § 741", "741"),
  (" § 7412(b)", "7412"),
]

// The section that each note is resolved to, or else a question mark.
fn sections(chapter: Chapter) -> List<Text> {
  chapter.passages().filter_map(passage => passage.references().last()).map(reference => {
    if reference.cite() is some(cite) { chapter.sources[cite.source].start } else { "?" }
  })
}

test "an id. is put in another section just if the numbers can only be the code's" (
  lead: u8,
  which: u8,
  drawn: List<u8>,
) {
  opening = pick(with_section + without_section, lead)
  (name, date) = pick(codes, which)
  var notes: List<Text> = ["{opening}{name} § 7411(d){date}."], meant: List<Text> = ["§ 7411"]
  var has_two_numbers = with_section.has(opening)
  for (pin, section) in drawn.first_items(4).map(it => pick(pins, it)) {
    last = copy meant[meant.size - 1]
    is_in_doubt = last == "?" or (has_two_numbers and section != "7411")
    meant.push(if pin.is_empty() { last } else if is_in_doubt { "?" } else { "§ {section}" })
    has_two_numbers = has_two_numbers and pin.is_empty()
    notes.push("Id.{pin}".trim_suffix(".") + ".")
  }

  // Telling the page something else traces its queries again.
  chapter = traced(notes + ["Al Bo, Lies (1990)."])
  for it in [copy chapter, named(chapter, "Lies", "Fibs")] {
    expect sections(it)[..notes.size] == meant
  }
}

test "after each such citation, pasted or typed, a query offers the code's section" {
  for opening in with_section {
    for (name, date) in codes {
      for repeats in 0..3 {
        notes = ["{opening}{name} § 7411(d){date}."].list() + List.filled(repeats, Text("Id."))
        typed = retyped(traced(notes + ["Aside."]), notes.size + 1, "Id. § 112(b).")
        for chapter in [traced(notes + ["Id. § 112(b)."]), typed] {
          expect indexed(chapter).size == 1 and offered(chapter) == ["{name} § 112(b){date}"]
          expect printed(answered(chapter, 0)).last() == "{name} § 112(b){date}."
        }
      }
    }
  }
}

const code = "42 U.S.C. § 7411(d) (2018)"
const paired = "Clean Air Act § 111(d), {code}"

test "a pinpoint that names no section could be to either" {
  for id in ["Id. at 5", "Id. § (b)", "Id. cl. 2"] {
    expect printed(traced(["{paired}.", "{id}."]))[1] == "[query: {id}]."
  }
}

test "the section counts though it's read as part of a title, or of shorthand" {
  for first in [
    "Tax Reform Act § 101, I.R.C. § 61.",
    "{code}. Clean Air Act § 111(a), id. § 7411(a).",
  ] {
    expect printed(traced([first, "Id. § 112."]))[1] == "[query: Id. § 112]."
  }

  // A code's own divisions aren't an act's.
  for first in ["Del. Code Ann. tit. 8, § 102", "42 U.S.C. § 1981, § 1983"] {
    expect offered(traced(["{first}.", "Id. § 112."])) == []
  }
}

test "an answer for a bare id. doesn't put the next in the code's section" {
  for first in [
    "See {paired}.",
    "Al Bo, Lies (1990); {paired}.",
    "[query: Id. § 111(d)], {code}.",
  ] {
    chapter = traced([first, "Id.", "Id. § 7411(a).", "Aside.", first, "Id.", "Id. § 112."])
    var settled = copy chapter
    for reference in chapter.references() {
      if reference.written == "Id." and reference.target is :query(query) {
        answer(edit settled, query.question, query.choices[0])
      }
    }

    expect sections(settled) == ["§ 7411", "§ 7411", "§ 7411", "§ 7411", "§ 7411", "?"]
    expect offered(settled).last()?.contains("42 U.S.C. § 112 (2018)") == true
  }
}

test "nor does marking the act's words, alone or with the code's" {
  chapter = traced(["See {paired}.", "Id. § 112."])
  expect sections(marked(chapter, 1, paired, "", :statute)) == ["§ 7411", "?"]

  apart = marked(chapter, 1, "Clean Air Act § 111(d)", "§ 111(d)", :statute)
  expect printed(answered(apart, 1))[1] == "Clean Air Act § 112."
}

test "a typed id. follows the notes as they print" {
  chapter = traced(["{paired}.", "Al Bo, Lies (1990).", "{code}.", "Aside."])
  expect sections(retyped(chapter, 4, "Id. § 112.")).last() == "§ 112"

  // The code's citation is now a bare id., unless the house has none.
  closed_up = without(chapter, 2)
  typed = retyped(closed_up, 3, "Id. § 112; Al Bo, Lies (1990).")
  expect printed(named(typed, "Lies", "Fibs"))[2].starts_with("[query: Id. § 112]")
  no_ids = HouseRules { id_use: :not_at_all }
  expect sections(retyped(closed_up, 3, "Id. § 112.", no_ids)).last() == "§ 112"
}

test "a section that's in doubt lends its edition to no other citation" {
  notes: List<Text> = ["42 U.S.C. § 112.", "{paired}.", "Id.", "Id. § 112."]
  expect printed(traced(notes))[0] == notes[0]
}

test "it does lend it if the code is cited again without the act, though the id. is queried" {
  chapter = traced(["{paired}; {code}.", "Id. § 112.", "42 U.S.C. § 112."])
  expect printed(chapter)[1..] == ["[query: Id. § 112].", "42 U.S.C. § 112 (2018)."]
}
