// An act's section and page are one pinpoint, and neither is part of the act.
import ../../rules/house { HouseRules }
import ../helpers/chapters { Step, indexed, pick, printed, retyped, take_step, traced, without }

const act = "Civil Rights Act of 1964, Pub. L. No. 88-352"

test "an act doesn't print another reference's section" {
  notes: List<Text> = [
    "{act}, § 703, 78 Stat. 241, 255.",
    "Id. § 704.",
    "Id. § 706, 78 Stat. at 259.",
  ]
  chapter = traced(notes)
  expect printed(chapter) == notes
  expect indexed(chapter) == ["{act}, 78 Stat. 241: 1, 2, 3"]
  expect printed(without(chapter, 1))[0] == "{act}, § 704, 78 Stat. 241."
  expect printed(without(without(chapter, 1), 1)) == ["{act}, § 706, 78 Stat. 241, 259."]
}

data Act { name: Text, number: Text, volume: Text, start: Text, date: Text = "" }

// The first two share a volume.
const acts: List<Act> = [
  Act {
    name: "Civil Rights Act of 1964",
    number: "Pub. L. No. 88-352",
    volume: "78 Stat.",
    start: "241",
  },
  Act {
    name: "Wilderness Act",
    number: "Pub. L. No. 88-577",
    volume: "78 Stat.",
    start: "890",
    date: " (1964)",
  },
  Act {
    name: "Social Security Act",
    number: "ch. 531",
    volume: "49 Stat.",
    start: "620",
    date: " (1935)",
  },
  Act { name: "Privacy Act", number: "ch. 12", volume: "1990 N.Y. Laws", start: "100" },
  Act {
    name: "Spying Order",
    number: "No. 12",
    volume: "46 Fed. Reg.",
    start: "500",
    date: " (1981)",
  },
]

fn Act.cited_at(self, section: Str, page: Str) -> Text {
  parts = [@name[..], @number, section, "{@volume} {@start}", page]
  parts.filter(part => not part.is_empty()).join(", ") + @date
}

// Each reference has a number of its own in place of the N, by which it's known wherever it prints.
const places: List<(Text, Text)> = [
  ("§ N", "N0"), ("§ N(a)(1)", ""), ("§§ N–999", "N0–99"), ("", "N0"), ("", ""),
]

data Drawn { act: u8, place: u8, form: u8 }

test "however notes are rearranged, each prints its own section and page, and no other's" (
  drawn: List<Drawn>,
  steps: List<Step>,
  rules: HouseRules,
) {
  set_time_limit(120s)
  var notes = List<Text>(), meant = List<(Act, Text, Text)>()
  for i, it in drawn.first_items(10) {
    (section, page) = pick(places, it.place)
    (own_section, own_page) = (section.replace("N", "{70 + i}7"), page.replace("N", "{70 + i}7"))
    cited = pick(acts, it.act)
    is_whole = section.is_empty() or page.is_empty()
    shorthand = if is_whole {
      "{if page.is_empty() { "" } else { "at " }}{own_section}{own_page}"
    } else {
      "{own_section}, {cited.volume} at {own_page}"
    }

    may_shorten = not shorthand.is_empty() and meant.any(other => other.0 == cited)
    notes.push(match it.form % 4 {
      0 if may_shorten and meant.last()?.0 == cited => "Id. {shorthand}."
      1 if may_shorten => "{cited.name}, supra note 1, {shorthand}."
      2 if may_shorten and not is_whole => "{cited.name} {shorthand}."
      else => "{cited.cited_at(own_section, own_page)}."
    })

    meant.push((cited, own_section, own_page))
  }

  if notes.is_empty() { return }
  var chapter = traced(notes), rows = Set<Text>()
  for step in steps { take_step(edit chapter, step) }
  numbers = chapter.passages().filter_map(passage => passage.note?.pasted_as)
  for i, text in printed(chapter, rules) {
    (cited, section, page) = meant[numbers[i] - 1]
    if not rows.has(cited.cited_at("", "")) { expect text == "{cited.cited_at(section, page)}." }
    rows.add(cited.cited_at("", ""))
    expect text.contains(section) and text.contains(page)
    for other in 0..notes.size {
      if other != numbers[i] - 1 { expect not text.contains("{70 + other}7") }
    }
  }

  listed = indexed(chapter).map(row => Text(row.cut_last(':').0))
  expect listed.size == rows.size and listed.all(row => rows.has(row))
}

test "shorthand for an act means its own section and page, whether it's pasted or typed" {
  first = "{act}, § 703, 78 Stat. 241, 255."
  for (written, meant) in [
    ("Id.", first),
    ("See § 706, 78 Stat. at 259.", "See {act}, § 706, 78 Stat. 241, 259."),
    ("Civil Rights Act, § 706, 78 Stat. at 259.", "{act}, § 706, 78 Stat. 241, 259."),
    ("Id. § 706, at 259.", "{act}, § 706, 78 Stat. 241, 259."),
    ("Id. § 706, 78 Stat. 259.", "{act}, § 706, 78 Stat. 241, 259."),
    ("Id. § 706, 78 Stat. 241, 259.", "{act}, § 706, 78 Stat. 241, 259."),
    ("{act}, 78 Stat. 241, § 706.", "{act}, § 706, 78 Stat. 241."),
    ("Id. § 5, 100 Stat. at 9.", "[query: Id. § 5, 100 Stat. at 9]."),
    ("§ 5, 78 Stat. at 9.", "[query: § 5, 78 Stat. at 9]."),
  ] {
    for chapter in [traced([first, written]), retyped(traced([first, "Aside."]), 2, written)] {
      expect printed(without(chapter, 1)) == [meant]
    }
  }
}

test "a title of an act goes with its section, and is in full unless a bare id. will do" {
  notes: List<Text> = [
    "{act}, tit. II, § 201, 78 Stat. 241, 243.",
    "{act}, tit. VII, § 703, 78 Stat. 241, 255.",
    "Id.",
    "Id. § 704.",
  ]
  expect printed(traced(notes)) == notes
  expect indexed(traced(notes)) == ["{act}, 78 Stat. 241: 1, 2, 3, 4"]
  expect printed(without(traced(notes), 2))[1] == notes[1]
}
