// A pinpoint belongs to its reference, and never to the source.
import ../../print/wording { in_full, plain }
import ../../rules/chapter { Chapter }
import ../../rules/house { HouseRules }
import ../../rules/queries { answer }
import ../helpers/chapters { Step, indexed, pick, printed, take_step, traced, without }

const tribe = "Laurence H. Tribe, American Constitutional Law"
const hamilton = "(Alexander Hamilton) (Clinton Rossiter ed., 1961)"

test "a section with its page, and a page before an author's name, are pinpoints" {
  notes: List<Text> = [
    "{tribe} § 15-1, at 1302 (2d ed. 1988).",
    "Id. § 12-1, at 785.",
    "The Federalist No. 78, at 465 {hamilton}.",
    "Id. at 467.",
  ]
  chapter = traced(notes)
  expect printed(chapter) == notes
  expect indexed(chapter)
    == ["{tribe} (2d ed. 1988): 1, 2", "The Federalist No. 78 {hamilton}: 3, 4"]
  expect printed(without(without(chapter, 3), 1))
    == ["{tribe} § 12-1, at 785 (2d ed. 1988).", "The Federalist No. 78, at 467 {hamilton}."]
}

test "a section of a code that has no known form isn't printed with another" {
  chapter = traced(["I.R.C. § 61(a).", "Id. § 162.", "Id. § 162(b)."])
  expect printed(chapter) == ["I.R.C. § 61(a).", "I.R.C. § 162.", "Id. § 162(b)."]
  expect indexed(chapter) == ["I.R.C. § 61: 1", "I.R.C. § 162: 2, 3"]
}

test "a treatise with no date, and a statute, keep both section and page" {
  treatise = traced(["{tribe} § 15-1.", "Id. § 12-1 at 785."])
  expect printed(without(treatise, 1)) == ["{tribe} § 12-1, at 785."]
  statute = traced(["18 U.S.C. § 2703(d), at 5.", "Id. § 2703(a), at 4."])
  expect printed(statute) == ["18 U.S.C. § 2703(d), at 5.", "Id. § 2703(a), at 4."]
  expect indexed(statute) == ["18 U.S.C. § 2703: 1, 2"]
}

test "a work is one source whichever side of its parenthesis the page is on" {
  book = "Al Bo, Privacy (New Edition)"
  expect indexed(traced(["{book} 5 (1990).", "{book} (1990)."])) == ["{book} (1990): 1, 2"]
}

// A full citation has its pinpoint between `head` and `tail`, after one of the two joints.
data Work { head: Text, to_page: Text = ", at ", to_section: Text = ", ", tail: Text }

const works: List<Work> = [
  Work { head: tribe, to_page: " ", to_section: " ", tail: " (2d ed. 1988)" },
  Work { head: "Restatement (Second) of Torts", to_page: " ", to_section: " ", tail: " (1977)" },
  Work { head: "The Federalist No. 78", tail: " {hamilton}" },
  Work { head: "The Federalist No. 78", tail: " (Alexander Hamilton) (Jacob Cooke ed., 1961)" },
  Work { head: "The Federalist No. 10", tail: " (James Madison)" },
  Work { head: "H.R. Rep. No. 99-647", tail: " (1986)" },
  Work { head: "Al Bo, Lies, N.Y. Times, May 2, 2018", tail: "" },
  Work { head: "Katz v. United States, 389 U.S. 347", to_page: ", ", tail: " (1967)" },
  Work { head: "Doe v. Roe, No. 21-12", tail: " (D. Del. 2021)" },
  Work {
    head: "Brief for Petitioner",
    to_page: " at ",
    to_section: " ",
    tail: ", Katz v. United States, 389 U.S. 347 (1967) (No. 35)",
  },
]

// Each reference has a number of its own in place of the N, by which it's known wherever it prints.
const pins: List<Text> = [
  "N",
  "N–99 n.3",
  "§ N",
  "§ N-1, at N",
  "§ N.2(b), at N & n.4",
  "§ N.03[A] n.5",
  "¶ N, at N",
  "",
]

fn Work.cited_at(self, pin: Str) -> Text {
  joint = if pin.is_empty() {
    ""
  } else if pin[0].is_digit() {
    @to_page[..]
  } else {
    @to_section[..]
  }

  "{@head}{joint}{pin}{@tail}"
}

data Drawn { work: u8, pin: u8, is_id: Bool }
data Meant { work: Work, pin: Text }

test "however notes are rearranged, each prints its own source and pinpoint, and no other's" (
  drawn: List<Drawn>,
  steps: List<Step>,
  rules: HouseRules,
) {
  set_time_limit(120s)
  var notes = List<Text>(), meant = List<Meant>()
  for i, it in drawn.first_items(10) {
    pin = pick(pins, it.pin).replace("N", "{70 + i}7")
    if it.is_id and not pin.is_empty() and meant.last() is some(last) {
      notes.push("Id. {if pin[0].is_digit() { "at " } else { "" }}{pin}.")
      meant.push(Meant { work: last.work, pin })
    } else {
      notes.push("{pick(works, it.work).cited_at(pin)}.")
      meant.push(Meant { work: pick(works, it.work), pin })
    }
  }

  if notes.is_empty() { return }
  var chapter = traced(notes)
  for step in steps { take_step(edit chapter, step) }
  numbers = chapter.passages().filter_map(passage => passage.note?.pasted_as)
  var rows = Set<Text>()
  for i, text in printed(chapter, rules) {
    Meant { work, pin } = meant[numbers[i] - 1]
    if not rows.has(work.cited_at("")) { expect text == "{work.cited_at(pin)}." }
    rows.add(work.cited_at(""))
    expect text.contains(pin)
    for other in 0..notes.size {
      if other != numbers[i] - 1 { expect not text.contains("{70 + other}7") }
    }
  }

  listed = indexed(chapter).map(row => Text(row.cut_last(':').0))
  expect listed.size == rows.size and listed.all(row => rows.has(row))
}

test "an id. to a slip opinion doesn't take the page before it as well" {
  chapter = traced(["Doe v. Roe, No. 21-12, slip op. at 5 (D. Del. 2021).", "Id., slip op. at 7."])
  expect printed(without(chapter, 1)) == ["Doe v. Roe, No. 21-12, slip op. at 7 (D. Del. 2021)."]
}

test "an id. to another clause stays in its section" {
  chapter = traced(["U.S. Const. art. I, § 8, cl. 3.", "Id. cl. 18."])
  expect printed(without(chapter, 1)) == ["U.S. Const. art. I, § 8, cl. 18."]
}

test "one answer doesn't take a section of an article for one of an amendment" {
  var chapter = traced(["Al Bo, Lies (1990); U.S. Const. amend. XIV.", "Id. art. I.", "Id. § 8."])
  :query(query) = chapter.references()[2].target else panic("it should be a query")
  answer(edit chapter, query.question, query.choices[0])
  expect printed(chapter)[1..] == ["U.S. Const. art. I.", "[query: Id. § 8]."]
}

// A citation, what shorthand after it may say, and what that then means in full.
const sequels: List<(Text, List<(Text, Text)>)> = [
  (
    "Katz v. Ohio, 389 U.S. 347, 351 (1967)",
    [
      ("Id. at ___", "Katz v. Ohio, 389 U.S. 347, ___ (1967)"),
      ("Id. 360", "Katz v. Ohio, 389 U.S. 347, 360 (1967)"),
      ("Id. at 351—52", "Katz v. Ohio, 389 U.S. 347, 351—52 (1967)"),
      ("Id. at 351−52", "Katz v. Ohio, 389 U.S. 347, 351−52 (1967)"),
      ("Id. at 360—or so", "Katz v. Ohio, 389 U.S. 347, 360 (1967)—or so"),
      ("Id. at least", "Katz v. Ohio, 389 U.S. 347, 351 (1967) at least"),
      ("Katz, supra, 389 U.S. at 360", "Katz v. Ohio, 389 U.S. 347, 360 (1967)"),
    ],
  ),
  (
    "Transcript at 4, Doe v. Roe, 3 U.S. 4 (1970)",
    [
      ("Id. at 12:5–10", "Transcript at 12:5–10, Doe v. Roe, 3 U.S. 4 (1970)"),
      ("Id. at 5a", "Transcript at 5a, Doe v. Roe, 3 U.S. 4 (1970)"),
      ("Id., at para. 5", "Transcript at para. 5, Doe v. Roe, 3 U.S. 4 (1970)"),
      ("Id. at n.7", "Transcript at n.7, Doe v. Roe, 3 U.S. 4 (1970)"),
    ],
  ),
  (
    "Doe v. Roe, No. 21-12, slip op. at 5 (D. Del. 2021)",
    [("Id. slip op. at 7", "Doe v. Roe, No. 21-12, slip op. at 7 (D. Del. 2021)")],
  ),
  (
    "U.S. Const. art. I, § 8, cl. 3",
    [
      ("Id. § 9", "U.S. Const. art. I, § 9"),
      ("Id. § 9, cl. 2", "U.S. Const. art. I, § 9, cl. 2"),
      ("Id. art. VI, cl. 2", "U.S. Const. art. VI, cl. 2"),
      ("Id. pmbl.", "[query: Id. pmbl.]"),
    ],
  ),
  ("U.S. Const. art. VI, cl. 2", [("Id. cl. 3", "U.S. Const. art. VI, cl. 3")]),
  (
    "18 U.S.C. § 2703(d)",
    [
      ("Id. ¶ 2", "18 U.S.C. § 2703(d), ¶ 2"),
      ("Id. § (a)", "18 U.S.C. § 2703, § (a)"),
      ("Id. pt. 160", "[query: Id. pt. 160]"),
    ],
  ),
  ("Del. Code Ann. tit. 8, § 141", [("Id. tit. 10, § 3104", "[query: Id. tit. 10, § 3104]")]),
  ("Fed. R. Evid. 702", [("Id. R. 705", "Fed. R. Evid. 705")]),
]

test "shorthand means its own place, however that's written, or else is queried" {
  for (citation, shorthand) in sequels {
    for (written, meant) in shorthand {
      chapter = traced(["{citation}.", "{written} (same)."])
      expect printed(without(chapter, 1)) == ["{meant} (same)."]
    }
  }
}

// The answer stands for what the author left unsaid, so it has to come to the same.
test "answering a run of id.s never settles one differently than tracing would have" {
  places: List<Text> = ["", " at 5", " art. I", " art. I, § 8", " § 9", " cl. 3", " amend. V"]
  for code in ["U.S. Const. amend. XIV, § 1", "18 U.S.C. § 2703(d)", "Cy Do, Spies 7 (1991)"] {
    for first in places {
      for second in places {
        run: List<Text> = [
          "Id.{first}".trim_suffix(".") + ".",
          "Id.{second}".trim_suffix(".") + ".",
        ]
        unmixed = traced(["{code}."] + run)
        var chapter = traced(["Al Bo, Lies (1990); {code}."] + run)
        :query(query) = chapter.references()[2].target else panic("it should be a query")
        answer(edit chapter, query.question, query.choices[0])
        for i in 1..=2 {
          if i == 2 and chapter.references()[3].target is :query(_) { continue }
          expect meaning(chapter, i + 1) == meaning(unmixed, i)
        }
      }
    }
  }
}

fn meaning(chapter: Chapter, index: Int) -> Text {
  cite = chapter.references()[index].cite() else return "nothing"
  plain(in_full(chapter.sources[cite.source], cite.pin))
}
