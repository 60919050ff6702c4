// An act numbers its sections in one way, and the code that it's printed in has another.
import test_tabs { css, open_tab }
import ./chapters { indexed, offered, one_to_a_page, printed, retyped, traced }
import ./helpers { note, paste_chapter }

const clean_air: List<Text> = [
  "Clean Air Act § 111(d), 42 U.S.C. § 7411(d) (2018).",
  "Id.",
  "Id. § 112(b), 42 U.S.C. § 7412(b) (2018).",
  "National Environmental Policy Act of 1969 § 102, 42 U.S.C. § 4332 (2018).",
  "Id. § 4332(C).",
  "18 U.S.C. § 2703 (2018).",
  "Id. § 2701(a).",
]

test "an id. to what may be the act's section is queried, and isn't indexed as the code's" {
  chapter = traced(clean_air)
  var expected = copy clean_air
  expected[2] = "[query: Id. § 112(b)], 42 U.S.C. § 7412(b) (2018)."
  expected[6] = "18 U.S.C. § 2701(a) (2018)."
  expect printed(chapter) == expected
  expect offered(chapter) == ["42 U.S.C. § 112(b) (2018)"]
  expect indexed(chapter) == [
    "18 U.S.C. § 2701 (2018): 7",
    "18 U.S.C. § 2703 (2018): 6",
    "42 U.S.C. § 4332 (2018): 4, 5",
    "42 U.S.C. § 7411 (2018): 1, 2",
    "42 U.S.C. § 7412 (2018): 3",
  ]

  expected[2] = "Clean Air Act § 112(b), 42 U.S.C. § 7412(b) (2018)."
  mended = retyped(chapter, 3, expected[2])
  expect printed(mended) == expected and offered(mended) == []
}

test "the editor can say that it's the code's section after all" with test_tabs {
  tab = open_tab("/")
  paste_chapter(tab, one_to_a_page(clean_air[..2] + ["Id. § 7412(b).", "Id."]))
  tab.reload()
  expect tab.texts(css("#note-3 .choice")) == ["42 U.S.C. § 7412(b) (2018)"]
  tab.click(css("#note-3 .choice"))
  expect note(tab, 3) == "42 U.S.C. § 7412(b) (2018)." and note(tab, 4) == "Id."
}
