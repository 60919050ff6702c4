// Short chapters that are worked from start to finish, each across several of the page's rules.
import test_tabs { css }
import ../amending/merging { are_paged_apart }
import ./helpers/chapters {
  answered, indexed, merged, offered, one_to_a_page, printed, retyped, traced, unread_words,
  without,
}
import ./helpers/tabs { authorities_shown, clean_table, note, notes_shown, opened, retype }

const katz = "Katz v. United States, 389 U.S. 347"
const terry = "Terry v. Ohio, 392 U.S. 1"

const readme_chapter = """
  [page 41]
  The Amendment protects people.[1] It needs no trespass.[2]

  1. Katz v. United States, 389 U.S. 347, 351 (1967).
  2. Id. at 353.

  [page 42]
  A frisk is a search.[3] So is a wiretap.[4]

  3. Terry v. Ohio, 392 U.S. 1, 16 (1968).
  4. Katz, supra note 1, at 359.
  """

test "the README's example runs as it's shown" with test_tabs {
  tab = opened(readme_chapter)
  tab.click("Remove note 1")
  expect notes_shown(tab)
    == ["{katz}, 353 (1967).", "{terry}, 16 (1968).", "Katz, 389 U.S. at 359."]
  expect clean_table(tab) == ["Cases", "{katz} (1967)", "41, 42", "{terry} (1968)", "42"]
}

test "a work at two addresses is two sources, until they're merged" {
  sheet = "Pew Research Center, Mobile Fact Sheet (Apr. 7, 2021)"
  link = "[https://perma.cc/AB12-CD34]"
  first = "{sheet}, www.pewresearch.org/mobile"
  second = "{sheet} <https://www.pewresearch.org/phones> {link}"
  notes: List<Text> = ["{first}.", "{second}.", "Id.", "{sheet}."]
  chapter = traced(notes)
  expect printed(chapter) == notes[..3] + ["[query: {sheet}]."]
  expect offered(chapter) == ["{first} or {second}"]
  expect indexed(chapter) == ["{first}: 1", "{second}: 2, 3"]

  expect not are_paged_apart(chapter.sources[0], chapter.sources[1])
  one = merged(chapter, "/mobile", "/phones")
  expect printed(one) == ["{first} {link}.", "Id.", "Id.", "Id."]
  expect indexed(one) == ["{first} {link}: 1, 2, 3, 4"]
}

test "one answer puts a run of ibid.s after an act's section in the code's" {
  act = "Securities Exchange Act of 1934 § 10(b), 15 U.S.C. § 78j(b) (2018)."
  chapter = traced([act, "Ibid.", "Ibid. § 78u-4.", "Ibid. § 78u-4(b)."])
  expect printed(chapter) == [act, "Id.", "[query: Ibid. § 78u-4].", "[query: Ibid. § 78u-4(b)]."]
  expect offered(chapter)[0] == "15 U.S.C. § 78u-4 (2018)"

  settled = answered(chapter, 0)
  expect printed(settled) == [act, "Id.", "15 U.S.C. § 78u-4 (2018).", "Id. § 78u-4(b)."]
  expect indexed(settled) == ["15 U.S.C. § 78j (2018): 1, 2", "15 U.S.C. § 78u-4 (2018): 3, 4"]
}

test "an added opinion and a quotation outlast removals and an edit" {
  casey = "Planned Parenthood v. Casey, 505 U.S. 833"
  joint = "(joint opinion of O’Connor, Kennedy, and Souter, JJ.)"
  roe = "Roe v. Wade, 410 U.S. 113, 153 (1973)"
  notes: List<Text> = [
    "{casey}, 877 (1992) {joint}.",
    "Id. at 878 (“We said so in {roe}.”).",
    "Planned Parenthood, 505 U.S. at 846.",
    "Id. at 847.",
  ]
  chapter = traced(notes)
  expect printed(chapter) == notes and unread_words(chapter) == [roe]
  expect indexed(chapter) == ["{casey} (1992): 1, 2, 3, 4"]

  shorter = without(chapter, 1)
  promoted = "{casey}, 878 (1992) {joint} (“We said so in {roe}.”)."
  expect printed(shorter)[0] == promoted
  edited = retyped(shorter, 1, "See {promoted} It is so.")
  expect printed(edited) == ["See {promoted} It is so.", notes[2], notes[3]]
  expect printed(without(edited, 2))[1] == "Planned Parenthood, 505 U.S. at 847."
  expect indexed(without(edited, 2)) == ["{casey} (1992): 2, 4"]
}

test "a kept “In id.” gives way to a move, and comes back with Undo" with test_tabs {
  set_time_limit(120s)
  notes: List<Text> = ["{terry}, 21 (1968).", "In id. at 22, the Court agreed.", "Id. at 23."]
  tab = opened(one_to_a_page(notes))
  expect note(tab, 2) == "In Terry, 392 U.S. at 22, the Court agreed."
  tab.click("Keep the author's form in note 2")
  expect notes_shown(tab) == notes

  // The first step takes it to the top of page 2.
  tab.click("Move note 1 later")
  tab.click("Move note 1 later")
  expect notes_shown(tab)
    == ["In {terry}, 22 (1968), the Court agreed.", "Id. at 21.", "Id. at 23."]
  expect tab.texts(css(".kept"))[0].contains("a source's first appearance is always in full")
  expect authorities_shown(tab) == ["{terry} (1968): 2 3"]
  tab.click("Undo")
  expect notes_shown(tab) == notes
}

test "a newspaper and a code in no form that we know are sources, and a lone section is queried" {
  article = "Adam Liptak, Court Rules on Phones, N.Y. Times, June 22, 2018"
  notes: List<Text> = [
    "{article}, at A1.",
    "Id. at A14.",
    "I.R.C. § 61(a).",
    "Id. § 162.",
    "See § 1983.",
    "Liptak, supra note 1, at A15.",
  ]
  chapter = traced(notes)
  expect printed(chapter) == notes[..3] + ["I.R.C. § 162.", "See [query: § 1983].", notes[5]]
  expect indexed(chapter) == ["I.R.C. § 61: 3", "I.R.C. § 162: 4", "{article}: 1, 2, 6"]

  shorter = printed(without(chapter, 1))
  expect shorter[0] == "{article}, at A14." and shorter[4] == notes[5]
}

test "a query that's pasted back can be answered, and kept as an id." with test_tabs {
  set_time_limit(120s)
  mapp = "Mapp v. Ohio, 367 U.S. 643"
  notes: List<Text> = [
    "{katz}, 351 (1967); {terry}, 21 (1968).",
    "[query: Id. at 22].",
    "{mapp}, 655 (1961).",
  ]
  tab = opened(one_to_a_page(notes))
  expect notes_shown(tab) == notes
  expect authorities_shown(tab) == ["{katz} (1967): 1", "{mapp} (1961): 3", "{terry} (1968): 1"]

  tab.click("Choose a source…")
  tab.click("{terry} (1968)")
  expect note(tab, 2) == "Terry, 392 U.S. at 22."
  expect authorities_shown(tab)[2] == "{terry} (1968): 1 2"

  tab.click("Keep the author's form in note 2")
  expect note(tab, 2) == "Terry, 392 U.S. at 22."
  tab.click(css("#note-2 .mark"))
  expect tab.texts(css(".source-card"))[0].contains("an id. wouldn't be sure to lead")
  retype(tab, 1, "{terry}, 21 (1968).")
  expect note(tab, 2) == "Id. at 22."
  expect authorities_shown(tab) == ["{mapp} (1961): 3", "{terry} (1968): 1 2"]
}

test "marks for inches quote nothing, and an id. stops at a quoted citation" {
  notes: List<Text> = [
    "He stood 5'10\" tall. See {terry}, 6 (1968). The other was 6'2\" and older. Id. at 7.",
    "The phrase “stop and frisk,” id. at 10, stuck.",
    "Id. at 22 (“The statute, 18 U.S.C. § 2703, says so.”).",
    "Id. at 23.",
  ]
  chapter = traced(notes)
  expect printed(chapter) == notes[..3] + ["[query: Id. at 23]."]
  expect unread_words(chapter) == ["18 U.S.C. § 2703"]
  expect printed(answered(chapter, 0))[3] == "Terry, 392 U.S. at 23." and offered(chapter).size == 1
  expect indexed(chapter) == ["{terry} (1968): 1, 2, 3"]
  expect printed(without(chapter, 1))[0]
    == "The phrase “stop and frisk,” {terry}, 10 (1968), stuck."
}
