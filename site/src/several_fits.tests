// A citation that leaves something out is only taken for a source if no other fits as well.
import test_tabs { css, open_tab }
import ./chapters { answered, indexed, one_to_a_page, printed, traced }
import ./helpers { note, paste_chapter }

const older = "18 U.S.C. § 2703 (1994)"
const newer = "18 U.S.C. § 2703 (2018)"
const terry = "Terry v. Ohio, 392 U.S. 1"

test "an undated section is queried if the chapter cites two editions" with test_tabs {
  notes: List<Text> = ["{older}.", "{newer}.", "{terry}, 21 (1968).", "18 U.S.C. § 2703(d)."]
  expect indexed(traced(notes)) == ["{terry} (1968): 3", "{older}: 1", "{newer}: 2"]
  expect indexed(answered(traced(notes), 1))[1..] == ["{older}: 1", "{newer}: 2, 4"]

  tab = open_tab("/")
  paste_chapter(tab, one_to_a_page(notes))
  expect note(tab, 4) == "[query: 18 U.S.C. § 2703(d)]."
  expect tab.texts(css(".choice")) == ["18 U.S.C. § 2703(d) (1994)", "18 U.S.C. § 2703(d) (2018)"]
  tab.click("18 U.S.C. § 2703(d) (2018)")
  expect note(tab, 4) == "18 U.S.C. § 2703(d) (2018)."
}
