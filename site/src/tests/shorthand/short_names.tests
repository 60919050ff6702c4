// Shorthand calls a source what its author called it.
import test_tabs { css }
import ../../rules/house { HouseRules }
import ../helpers/chapters { Step, one_to_a_page, pick, printed, take_step, traced }
import ../helpers/tabs { note, notes_shown, opened, retype }

const iqbal = "Ashcroft v. Iqbal, 556 U.S. 662, 678 (2009)"

test "the author's short names are kept, even after their notes have gone" with test_tabs {
  notes: List<Text> = [
    "{iqbal}.",
    "Bell Atl. Corp. v. Twombly, 550 U.S. 544, 570 (2007).",
    "Mobile Fact Sheet, Pew Rsch. Ctr. (Apr. 7, 2021), https://example.org/mobile.",
    "Iqbal, 556 U.S. at 679.",
    "Twombly, 550 U.S. at 555.",
    "Mobile Fact Sheet, supra note 3.",
    "Ashcroft v. Iqbal, 556 U.S. 662, 680 (2009).",
  ]
  tab = opened(one_to_a_page(notes))
  expect notes_shown(tab) == notes[..6] + ["Iqbal, 556 U.S. at 680."]
  expect tab.texts(css(".repairs .where")) == ["Note 7"]
  tab.click("Remove note 4")
  expect note(tab, 6) == "Iqbal, 556 U.S. at 680."
  tab.reload()
  expect note(tab, 6) == "Iqbal, 556 U.S. at 680."
}

// A source, what its shorthand may be called and how that goes on, and the name that the page would
// choose. That one is `is_fixed` if a "hereinafter" gives it.
data Work {
  full: Text,
  names: List<Text>,
  shorthand: List<Text>,
  chosen: Text,
  is_fixed: Bool = false,
}

const works: List<Work> = [
  Work {
    full: iqbal,
    names: ["Iqbal", "Ashcroft"],
    shorthand: [", 556 U.S. at 5", ", supra", ", 556 U.S. 662", ", 556 U.S. 662, 7"],
    chosen: "Ashcroft",
  },
  Work {
    full: "Doe v. Acme Roe Corp., 2015 WL 1234 (D. Del. 2015)",
    names: ["Acme Roe", "Roe"],
    shorthand: [", 2015 WL 1234, at *3", ", supra"],
    chosen: "Doe",
  },
  Work {
    full: "Samuel D. Warren & Louis D. Brandeis, The Right to Privacy, 4 Harv. L. Rev. 193 (1890)",
    names: ["Warren", "Warren and Brandeis", "Warren & Brandeis, The Right to Privacy"],
    shorthand: [", supra note 1, at 5", ", op. cit."],
    chosen: "Warren & Brandeis",
  },
  Work {
    full: "Orin S. Kerr, The Case, 107 Mich. L. Rev. 561 (2009) [hereinafter Third Parties]",
    names: ["Kerr", "Third Parties"],
    shorthand: [", supra note 1"],
    chosen: "Third Parties",
    is_fixed: true,
  },
]

data Drawn { work: u8, is_short: Bool, name: u8, shorthand: u8 }

test "however notes are rearranged, shorthand has the first name that the author gave" (
  drawn: List<Drawn>,
  steps: List<Step>,
  rules: HouseRules,
) {
  set_time_limit(120s)
  var notes = works.map(work => "{work.full}."), meant = copy works, given = Map<Text, Text>()
  for it in drawn.first_items(10) {
    work = pick(works, it.work)
    name = pick(work.names, it.name)
    if it.is_short and not work.is_fixed { _ = given.get_or_insert(work.full, name) }
    notes.push(
      if it.is_short { "{name}{pick(work.shorthand, it.shorthand)}." } else { "{work.full}." }
    )
    meant.push(work)
  }

  var chapter = traced(notes), seen = Set<Text>()
  for step in steps { take_step(edit chapter, step) }
  numbers = chapter.passages().filter_map(passage => passage.note?.pasted_as)
  for i, text in printed(chapter, HouseRules {
    ..rules,
    id_use: :not_at_all,
    five_note_rule: false,
  }) {
    work = meant[numbers[i] - 1]
    if seen.has(work.full) {
      expect text.starts_with("{given.get(work.full) else work.chosen}, ")
    }

    seen.add(work.full)
  }
}

test "a source that the page has no name for takes the author's, unless it's a statute" {
  notes: List<Text> = [
    "12 F.3d 45 (2d Cir. 1993); Court Rules on Phones, N.Y. Times, June 22, 2018, at A1.",
    "Doe, 12 F.3d at 47; Court Rules, supra note 1, at A2.",
    "Privacy Act, 5 U.S.C. § 552a; Doe, 12 F.3d at 48.",
  ]
  expect printed(traced(notes + ["Privacy Act, supra note 3."]))
    == notes + ["Privacy Act, 5 U.S.C. § 552a."]
}

test "a name that the author gives one work doesn't settle what she means by it later" {
  chapter = traced([
    "Al Bo, Lies (1990); Al Bo, Spies (1991).",
    "Bo, Lies, supra note 1.",
    "Bo, supra note 1.",
  ])
  expect printed(chapter)[1..] == ["Bo, Lies, supra note 1.", "[query: Bo, supra note 1]."]
}

test "editing a note keeps the author's name, and doesn't make the page's choice hers"
    with test_tabs {
  tab = opened(one_to_a_page(["{iqbal}.", "Aside.", "{iqbal}.", "Aside.", "Aside."]))
  retype(tab, 3, "See Ashcroft, 556 U.S. at 678.")
  retype(tab, 5, "Iqbal, 556 U.S. at 5.")
  retype(tab, 1, "See {iqbal}.")
  expect note(tab, 3) == "See Iqbal, 556 U.S. at 678."

  // Once the name is corrected, the old one no longer fits.
  retype(tab, 1, "Ashcroft v. Ikbal, 556 U.S. 662 (2009).")
  expect note(tab, 3) == "See Ashcroft, 556 U.S. at 678."
}
