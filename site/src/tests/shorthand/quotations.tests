// What's in double quotation marks is the quoted writer's, citations and all.
import ../../parse/manuscript { read_manuscript }
import ../../print/edition { typeset }
import ../../rules/house { HouseRules }
import ../helpers/chapters {
  Step, indexed, marked, offered, one_to_a_page, pick, printed, retyped, take_step, traced,
  unread_words, without,
}

const katz = "Katz v. United States, 389 U.S. 347"
const terry = "Terry v. Ohio, 392 U.S. 1"

const quoting: List<Text> = [
  "{katz}, 351 (1967).",
  "{terry}, 9 (1968) (“We held so in {katz}, 351 (1967), last Term.”).",
  `Terry, 392 U.S. at 11 ("That is settled. Id. at 353.").`,
  "Katz, 389 U.S. at 352.",
  "“The Amendment protects people.” Id. at 351.",
]

test "a citation in a quotation is listed as unread, and isn't repaired or indexed" {
  chapter = traced(quoting)
  expect printed(chapter) == quoting and offered(chapter) == []
  expect not typeset(chapter, HouseRules {}).citations().any(it => it.is_rewritten())
  expect unread_words(chapter) == ["{katz}, 351 (1967)", "Id. at 353"]
  expect indexed(chapter) == ["{katz} (1967): 1, 4, 5", "{terry} (1968): 2, 3"]
  expect printed(without(chapter, 1))[..3] == quoting[1..3] + ["{katz}, 352 (1967)."]
}

// Every kind of citation and shorthand, as each would be read outside a quotation.
const citations: List<Text> = [
  "{katz}, 351 (1967)",
  "Mapp v. Ohio, 367 U.S. 643 (1961)",
  "Katz, 389 U.S. at 352",
  "Katz, supra note 1, at 5",
  "Katz at 351",
  "Id.",
  "Ibid",
  "id. at 7",
  "supra note 1",
  "18 U.S.C. § 2703(d) (2018)",
  "Fed. R. Evid. 702",
  "Al Bo, Lies 5 (1990)",
  "Al Bo, Spies, N.Y. Times, May 2, 2018, at A1",
  "https://a.org/x",
]

const passages: List<Text> = ["<C>", "<C>.", "See <C>.", "It is so. <C>. So say we.", "So; see <C>"]

const marks: List<(Text, Text)> = [("“", "”"), (`"`, `"`), ("“", `"`)]

// Where the quotation stands in a note that cites Terry.
const settings: List<Text> = [
  "<T> (<Q>).",
  "<T> (saying <Q> of it).",
  "<Q> <T>.",
  "It says—<Q>—in <T>.",
  "<T>. It says “yes” and <Q>",
  "<T> (on a 12\" pipe: [<Q>]).",
]

fn quotation(passage: Str, citation: Str, pair: (Text, Text)) -> Text {
  pair.0 + passage.replace("<C>", citation).replace("..", ".") + pair.1
}

fn setting_of(setting: Str, quoted: Str) -> Text {
  setting.replace("<T>", "{terry}, 9 (1968)").replace("<Q>", quoted)
}

test "any citation in a quotation is listed, and an id. after it is queried" {
  for citation in citations {
    for passage in passages {
      for pair in marks[..2] {
        note = setting_of(settings[0], quotation(passage, citation, pair))
        chapter = traced(["{katz} (1967).", note, "Id. at 5."])
        expect printed(chapter)[1..] == [note, "[query: Id. at 5]."]
        expect (note, unread_words(chapter).map(it => Text(it.trim_suffix("."))))
          == (note, [Text(citation.trim_suffix("."))].list())
        expect indexed(chapter) == ["{katz} (1967): 1", "{terry} (1968): 2"]
      }
    }
  }
}

test "so is shorthand that opens a quotation, or one inside that" {
  for (quoted, words) in [("“See note 1.”", "note 1"), ("“‘Id. at 5’ is so.”", "Id. at 5")] {
    expect unread_words(traced(["{terry} (1968) ({quoted})."])) == [words]
  }
}

data Drawn { citation: u8, passage: u8, pair: u8, setting: u8 }

test "quoted words print as pasted under any move, house rules and edit of the prose" (
  drawn: List<Drawn>,
  steps: List<Step>,
  rules: HouseRules,
) {
  set_time_limit(120s)
  var notes: List<Text> = ["{katz} (1967)."], quoted: List<Text> = [""]
  for it in drawn.first_items(4) {
    words =
      quotation(pick(passages, it.passage), pick(citations, it.citation), pick(marks, it.pair))
    notes.extend([setting_of(pick(settings, it.setting), words), "Terry, 392 U.S. at 11."])
    quoted.extend([words, ""])
  }

  var chapter = traced(notes)
  for i, note in printed(chapter, rules) {
    chapter = retyped(chapter, i + 1, "It is so. {note}", rules)
  }

  expect indexed(chapter) == indexed(traced(notes))
  for step in steps { take_step(edit chapter, step) }

  numbers = chapter.passages().filter_map(passage => passage.note?.pasted_as)
  texts = printed(chapter, rules)
  for i, text in texts {
    words = quoted[numbers[i] - 1]
    expect text.contains(words)
    if not words.is_empty() and texts.get(i + 1) is some(next) {
      expect not next.starts_with("It is so. {rules.id_word.capital}")
    }
  }

  expect indexed(chapter).all(row => row.starts_with(terry) or row.starts_with(katz))
}

test "a citation takes none of the quoted words beside it" {
  for words in ["Stop", "Never Again,", "It is the Fourth Amendment", "Why Not?", "So Say We."] {
    for pair in marks {
      quoted = pair.0 + words + pair.1
      for citation in ["{katz} (1967)", "Katz, 389 U.S. at 5", "Al Bo, Lies 5 (1990)"] {
        chapter = traced(["{katz} (1967); Al Bo, Lies (1990).", "{quoted} {citation}."])
        expect printed(chapter)[1].starts_with("{quoted} ") and offered(chapter) == []
        expect indexed(chapter).size == 2
      }

      paper = "Al Bo, Spies, N.Y. Times, May 2, 2018, at A1 ({quoted})."
      expect printed(traced([paper, paper])) == [paper, paper]
    }
  }

  across = "“We follow Katz v. United States”, 389 U.S. 347, 351 (1967)."
  expect printed(traced(["{katz} (1967).", across]))[1]
    .starts_with("“We follow Katz v. United States”, ")
}

test "words that a semicolon joins to a quoted citation are still listed" {
  expect unread_words(traced(["“See {katz} (1967)”; Magna Carta cl. 39."]))
    == ["“See {katz} (1967)”", "Magna Carta cl. 39"]
}

test "a mark that isn't closed in its note quotes nothing" {
  for lead in ["“", `"`, "“It is so. ", `"It is "so." `, "It is so.” ", `A 12" pipe. `] {
    chapter = traced(["{lead}{katz}, 351 (1967).", "Id. at 5 (so”)."])
    expect (lead, indexed(chapter)) == (lead, ["{katz} (1967): 1, 2"].list())
  }
}

test "a quoted phrase or a title's own marks are no citation" {
  for note in [
    "{terry} (1968) (on the “Privacy Act of 1974”).",
    "Al Bo, The “Right” to Lie (1990).",
  ] {
    expect printed(traced([note, "Id. at 5."])) == [note, "Id. at 5."]
  }
}

test "she can mark quoted words, and that marks no others" {
  words = "{katz}, 351 (1967)"
  chapter = marked(traced(quoting), 2, words, "351", :case)
  expect indexed(chapter)[0] == "{katz} (1967): 1, 2, 4, 5"
  expect indexed(retyped(chapter, 2, "It is so. {printed(chapter)[1]}")) == indexed(chapter)

  charter = marked(
    traced(["See Magna Carta cl. 39.", "Aside."]),
    1,
    "Magna Carta cl. 39",
    "cl. 39",
    :statute,
  )
  typed = "It says “see Magna Carta cl. 40.”"
  expect printed(retyped(charter, 2, typed))[1] == typed
}

test "an edit that puts a citation in a quotation, or takes it out, is read that way" {
  chapter = traced(["{katz} (1967).", "{terry} (1968).", "Katz, 389 U.S. at 5."])
  quoted = retyped(chapter, 3, "“See Katz, 389 U.S. at 5.”")
  expect indexed(quoted)[0] == "{katz} (1967): 1"
  expect indexed(retyped(quoted, 3, "See Katz, 389 U.S. at 5.")) == indexed(chapter)

  both = retyped(chapter, 3, "“See Katz, 389 U.S. at 5.” Katz, 389 U.S. at 5.")
  expect printed(without(both, 1))[1] == "“See Katz, 389 U.S. at 5.” {katz}, 5 (1967)."
}

test "a quoted citation that's left beside the notes still brings a warning" {
  pasted = one_to_a_page(["{terry} (1968)."]) + "\n“See {katz} (1967).”\n"
  expect read_manuscript(pasted).warnings.any(it => it.contains("isn't in a note"))
}

test "a quoted id. leaves its period to a citation that's read as beginning there" {
  for quoted in ["Id. U.S.C. § 7411", "Id. Const. art. I"] {
    notes: List<Text> = ["{terry}, 9 (1968) (“{quoted}”).", "Id."]
    expect printed(traced(notes)) == [notes[0], "[query: Id.]."]
  }
}
