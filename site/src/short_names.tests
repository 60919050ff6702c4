// Shorthand calls a source what its author called it.
import test_tabs { css, open_tab }
import ./chapters { one_to_a_page }
import ./helpers { note, paste_chapter }

const iqbal = "Ashcroft v. Iqbal, 556 U.S. 662, 678 (2009)"

test "the author's short names are kept, even after their notes have gone" with test_tabs {
  notes: List<Text> = [
    "{iqbal}.",
    "Bell Atl. Corp. v. Twombly, 550 U.S. 544, 570 (2007).",
    "Mobile Fact Sheet, Pew Rsch. Ctr. (Apr. 7, 2021), https://example.org/mobile.",
    "Iqbal, 556 U.S. at 679.",
    "Twombly, 550 U.S. at 555.",
    "Mobile Fact Sheet, supra note 3.",
    "Ashcroft v. Iqbal, 556 U.S. 662, 680 (2009).",
  ]
  tab = open_tab("/")
  paste_chapter(tab, one_to_a_page(notes))
  expect tab.texts(css(".note-text")) == notes[..6] + ["Iqbal, 556 U.S. at 680."]
  expect tab.texts(css(".repairs .where")) == ["Note 7"]
  tab.click("Remove note 4")
  expect note(tab, 6) == "Iqbal, 556 U.S. at 680."
  tab.reload()
  expect note(tab, 6) == "Iqbal, 556 U.S. at 680."
}
