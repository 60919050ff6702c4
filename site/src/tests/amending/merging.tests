// The editor makes two rows one.
import test_tabs { BrowserTab, css, role }
import ../../amending/merging { are_paged_apart, can_merge }
import ../../rules/source { Source }
import ../helpers/chapters {
  answered, indexed, merged, named, offered, one_to_a_page, printed, retyped, traced, without,
}
import ../helpers/tabs { clean_table, note, notes_shown, opened, paste_chapter }

const carpenter = "Carpenter v. United States, 585 U.S. 296"
const carpentar = "Carpentar v. United States, 585 U.S. 296"
const terry = "Terry v. Ohio, 392 U.S. 1, 21 (1968)"
const katz = "Katz v. United States, 389 U.S. 347"
const unofficial = "Katz v. United States, 88 S. Ct. 507"

const misspelled: List<Text> = [
  "{carpenter}, 311 (2018).",
  "{terry}.",
  "{carpentar}, 325 (2018) (Kennedy, J., dissenting).",
  "Id. at 327.",
]

const two_reporters: List<Text> = [
  "{katz}, 351 (1967).",
  "18 U.S.C. § 2701.",
  "{unofficial}, 511 (1967).",
  "18 U.S.C. § 2703(d).",
]

test "two spellings become one row, and each reference keeps its pinpoint and opinion" {
  chapter = merged(traced(misspelled), "Carpenter", "Carpentar")
  expect printed(chapter)
    == misspelled[..2] + ["Carpenter, 585 U.S. at 325 (Kennedy, J., dissenting).", "Id. at 327."]
  expect indexed(chapter)[0] == "{carpenter} (2018): 1, 3, 4" and indexed(chapter).size == 2
  expect printed(without(chapter, 3))[2] == "Carpenter, 585 U.S. at 327 (Kennedy, J., dissenting)."
}

test "another reporter's pinpoints are dropped unless they carry over" {
  for (pins_carry, third) in [(false, "Katz, 389 U.S. 347."), (true, "Katz, 389 U.S. at 511.")] {
    chapter = merged(traced(two_reporters), katz, unofficial, pins_carry)
    expect printed(chapter) == [two_reporters[0], two_reporters[1], third, two_reporters[3]]
    expect indexed(chapter)[0] == "{katz} (1967): 1, 3" and indexed(chapter).size == 3
  }

  editions = traced(["18 U.S.C. § 2703(a) (1994).", "18 U.S.C. § 2703(d) (2018)."])
  expect printed(merged(editions, "1994", "2018", pins_carry: false))[1] == "Id. § 2703."
}

fn pair(first: Str, second: Str) -> (Source, Source) {
  [a, b] = traced(["{first}.", "{second}."]).sources else panic("{first} and {second} aren't two")
  (a, b)
}

test "pinpoints are asked about just where the volume, first page or edition differs" {
  for (first, second, is_asked) in [
    ("{carpenter} (2018)", "{carpentar} (2019)", false),
    ("{carpenter} (2018)", "Carpenter v. United States, 585 U.S. 269 (2018)", true),
    ("{katz} (1967)", "{unofficial} (1967)", true),
    ("{katz} (1967)", "Brief for Petitioner at 5, {katz} (1967) (No. 35)", true),
    (
      "Al Bo, Lies (1990) [https://perma.cc/A-1]",
      "Al Boe, Lies (1990) [hereinafter 2 Lies]",
      false,
    ),
    ("Al Bo, Lies (1990)", "Al Bo, Lies (2d ed. 1995)", true),
    ("Al Bo, Lies (Yale ed. 1990)", "Al Bo, Lies (Penn ed. 1990)", true),
    ("3 Al Bo, Lies (1990)", "4 Al Bo, Lies (1990)", true),
    ("18 U.S.C. § 2703 (1994)", "18 U.S.C. § 2703 (2018)", true),
    ("18 U.S.C. § 2703", "18 U.S.C.A. § 2703", false),
  ] {
    (a, b) = pair(first, second)
    expect (second, are_paged_apart(a, b), are_paged_apart(b, a)) == (second, is_asked, is_asked)
  }
}

test "a section or a rule merges only with the same one" {
  for (first, second, is_allowed) in [
    ("18 U.S.C. § 2701", "18 U.S.C. § 2703(d)", false),
    ("18 U.S.C. § 2701", "42 U.S.C. § 2701", false),
    ("18 U.S.C. § 2701", "18 C.F.R. § 2701", false),
    ("18 U.S.C. § 2701", terry, false),
    ("Fed. R. Evid. 12", "Fed. R. Civ. P. 12", false),
    ("Fed. R. Evid. 702", "Fed. R. Evid. 704", false),
    ("U.S. Const. art. I", "Cal. Const. art. I", false),
    ("18 U.S.C. § 2701", "18 U.S.C.A. § 2701(a)", true),
    ("26 U.S.C. § 61", "I.R.C. § 61", true),
    ("Fed. R. Evid. 702 (1975)", "Fed. R. Evid. 702(a) (2011)", true),
  ] {
    (a, b) = pair(first, second)
    expect (second, can_merge(a, b), can_merge(b, a)) == (second, is_allowed, is_allowed)
  }
}

test "the kept wording gains the other's history, links and name" {
  chapter = traced([
    "{carpenter} (2018) [https://perma.cc/A-1].",
    "{carpentar} (2018) [https://perma.cc/B-2], reh'g denied, 586 U.S. 9 (2018) [hereinafter C].",
    "{terry}.",
    "Carpenter, 585 U.S. at 300.",
  ])
  one = merged(named(chapter, "Carpentar", "Carpenter II"), carpenter, carpentar)
  expect printed(one)[0]
    == "{carpenter} (2018) [https://perma.cc/A-1] [https://perma.cc/B-2], reh'g denied, 586 U.S. 9 (2018)."
  expect printed(one)[3] == "Carpenter II, 585 U.S. at 300."
}

test "an id. after both wordings is settled, even once their note is gone" {
  chapter = traced([
    "{katz}, 351 (1967); {unofficial}, 511 (1967) (Harlan, J., concurring).",
    "Id. at 512.",
    "Id.",
    "{terry}.",
    "Katz, supra, at 353.",
  ])

  expect printed(merged(chapter, katz, unofficial))[1..]
    == ["Id. at 512.", "Id.", "{terry}.", "Katz, 389 U.S. at 353."]

  // The id.s were to the other reporter's pages, and the supra could be to the kept one's.
  expect printed(without(merged(chapter, katz, unofficial, pins_carry: false), 1))
    == ["{katz} (1967) (Harlan, J., concurring).", "Id.", "{terry}.", "Katz, 389 U.S. at 353."]

  both = traced(["{carpenter} (2018); {carpentar} (2018).", "Id. at 300."] + misspelled)
  expect printed(merged(without(both, 1), "Carpenter", "Carpentar"))[0]
    == "{carpenter}, 300 (2018)."
}

test "an id. that was typed after an answer follows the answer" {
  chapter = answered(traced(["{katz}, 351 (1967); {unofficial} (1967); id.", "Aside."]), 1)
  one = merged(retyped(chapter, 2, "Id. at 352."), katz, unofficial, pins_carry: false)
  expect printed(one)[1] == "Id. at 352."
}

test "a query that's still in doubt offers the merged source once" {
  chapter = traced(["{katz}, 351 (1967); {terry}; {unofficial}, 511 (1967).", "Id."])
  expect offered(merged(chapter, katz, unofficial)) == ["{katz}, 511 (1967) or {terry}"]
  expect offered(merged(chapter, katz, unofficial, pins_carry: false))
    == ["{katz} (1967) or {terry}"]
}

test "a citation or a section that two editions fitted is settled when they're one" {
  chapter = traced([
    "18 U.S.C. § 2703 (1994).",
    "18 U.S.C. § 2703 (2018).",
    "18 U.S.C. § 2703(d) [https://perma.cc/A-1].",
    "Id.",
    "18 U.S.C. § 2701.",
    "Id. § 2703(a).",
  ])
  one = merged(chapter, "2018", "1994", pins_carry: false)
  expect indexed(one)[1] == "18 U.S.C. § 2703 (2018) [https://perma.cc/A-1]: 1, 2, 3, 4, 6"
  expect printed(one)[2..4] == ["Id. § 2703(d).", "Id."] and printed(one)[5].contains("§ 2703(a)")
}

test "an id. that waited on such a citation keeps its own section" {
  editions = "18 U.S.C. § 2703 (1994); 18 U.S.C. § 2703 (2018)."
  chapter = traced([editions, "18 U.S.C. § 2703(d).", "Id. § 2705."])
  expect indexed(merged(chapter, "2018", "1994"))[1] == "18 U.S.C. § 2705 (2018): 3"
}

test "a citation that's typed in either wording is the merged source, in the wording that was kept" {
  chapter = merged(traced(misspelled), carpenter, carpentar)
  for typed in [
    "{carpentar}, 312 (2018).",
    "{carpenter}, 312 (2018).",
    "Carpentar, 585 U.S. at 312.",
    "Carpentar, supra note 1, at 312.",
    "585 U.S. 296, 312 (2018).",
    "585 U.S. at 312.",
  ] {
    edited = retyped(chapter, 2, typed)
    expect indexed(edited) == ["{carpenter} (2018): 1, 2, 3, 4"]
    expect printed(edited)[1..]
      == ["Id. at 312.", "Id. at 325 (Kennedy, J., dissenting).", "Id. at 327."]
  }

  over_its_own = retyped(chapter, 1, "{carpentar}, 5 (2018) [https://perma.cc/A-1].")
  expect printed(over_its_own)[0] == "{carpenter}, 5 (2018) [https://perma.cc/A-1]."
  after_both = retyped(chapter, 2, "{carpentar} (2018); {carpenter} (2018); id. at 300.")
  expect printed(after_both)[1] == "Carpenter, 585 U.S. 296; id.; id. at 300."
}

test "pinpoints that didn't carry over are dropped from what's typed later too" {
  chapter = merged(traced(two_reporters), katz, unofficial, pins_carry: false)
  for typed in ["{unofficial}, 512 (1967)", "Katz, 88 S. Ct. at 512"] {
    edited = retyped(chapter, 4, "18 U.S.C. § 2701. {typed}. Katz, 389 U.S. at 352.")
    expect edited.references().last_items(2).filter_map(it => it.cite()?.pin) == ["", "352"]
    expect indexed(edited)[0] == "{katz} (1967): 1, 3, 4" and indexed(edited).size == 2
  }
}

test "a wording that was merged follows its source into another" {
  chapter = traced([
    "{carpenter} (2018).",
    "{carpentar} (2018).",
    "Carpenter v. U.S., 138 S. Ct. 2206 (2018).",
  ])
  one = merged(merged(chapter, carpenter, carpentar), "S. Ct.", carpenter, pins_carry: false)
  edited = retyped(one, 2, "{carpentar}, 300 (2018).")
  expect printed(edited) == ["Carpenter v. U.S., 138 S. Ct. 2206 (2018).", "Id.", "Id."]
}

test "an id. that's answered or typed never brings back an edition that was merged" {
  chapter = traced([
    "18 U.S.C. § 2703 (1994).",
    "18 U.S.C. § 2703 (2018).",
    "{terry}; 18 U.S.C. § 2701 (1994).",
    "Id. § 2703(a).",
  ])
  one = merged(chapter, "2703 (2018)", "2703 (1994)")
  typed = retyped(one, 4, "18 U.S.C. § 2701 (1994); id. § 2703(a).")
  for later in [answered(one, 0), typed] {
    expect indexed(later)[2..] == ["18 U.S.C. § 2703 (2018): 1, 2, 4"]
  }
}

const pins_question = "Do the other's pinpoints carry over?"

fn begin_merge(tab: BrowserTab, number: Int, search: Str) {
  tab.click(css("#note-{number} .mark"))
  tab.click("Name, refile or merge…")
  tab.type("Merge with", search)
  tab.press("enter")
}

test "two spellings are merged with no question, and that outlasts a reload" with test_tabs {
  tab = opened(one_to_a_page(misspelled))
  begin_merge(tab, 3, "carpenter")
  expect not tab.is_visible(pins_question)
  tab.click(role(:radio, "{carpenter} (2018)"))
  tab.click(role(:button, "Merge"))
  expect note(tab, 3) == "Carpenter, 585 U.S. at 325 (Kennedy, J., dissenting)."

  tab.reload()
  tab.click("Edit note 2")
  tab.type("Note", "{carpentar}, 312 (2018).")
  expect tab.texts(css(".preview li")) == ["{carpenter}, 312 (2018)"]
  tab.click("Save")
  expect notes_shown(tab)[1..]
    == ["Id. at 312.", "Id. at 325 (Kennedy, J., dissenting).", "Id. at 327."]
  expect clean_table(tab) == ["Cases", "{carpenter} (2018)", "1, 2, 3, 4"]

  // A fresh paste starts without it.
  paste_chapter(tab, one_to_a_page(misspelled))
  expect notes_shown(tab) == misspelled
}

test "two reporters are merged once the editor says what becomes of the pinpoints" with test_tabs {
  tab = opened(one_to_a_page(two_reporters))
  begin_merge(tab, 1, "S. Ct.")
  expect tab.is_visible(pins_question) and tab.is_disabled(role(:button, "Merge"))
  tab.click("No, drop them")
  tab.click(role(:button, "Merge"))
  expect note(tab, 1) == two_reporters[0] and note(tab, 3) == "Katz, 389 U.S. 347."
  expect tab.texts(css(".repairs ins")) == ["Katz, 389 U.S. 347"]

  tab.click("Undo")
  expect notes_shown(tab) == two_reporters
  begin_merge(tab, 3, "389")
  tab.click(role(:radio, "{katz} (1967)"))
  tab.click("Yes, keep them")
  tab.click(role(:button, "Merge"))
  expect note(tab, 3) == "Katz, 389 U.S. at 511."

  begin_merge(tab, 2, "2703")
  expect tab.has_text(css("dialog"), "These can't be merged.")
  expect tab.count(role(:button, "Merge")) == 0
}
