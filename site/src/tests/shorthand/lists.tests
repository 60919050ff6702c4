// An id. after a list of sources, some of which the page can't read.
import json
import ../../rules/house { HouseRules }
import ../../saved { Desk, read_desk }
import ../helpers/chapters { Step, indexed, pick, printed, take_step, traced }

const terry = "Terry v. Ohio, 392 U.S. 1, 21 (1968)"
const blackstone = "4 William Blackstone, Commentaries *223"

test "an id. after a source that the page can't read is queried, and none is written there" {
  notes: List<Text> = [
    "{terry}; {blackstone}.",
    "Id. at *224.",
    "Mapp v. Ohio, 367 U.S. 643 (1961). See also U.N. Charter art. 2, ¶ 4.",
    "Mapp, 367 U.S. at 655.",
    "Gideon v. Wainwright, 372 U.S. 335 (1963) (“It is fair; it is due.”). Nobody doubts it.",
    "Id. at 344.",
  ]
  chapter = traced(notes)
  expect printed(chapter) == notes[..1] + ["[query: Id. at *224]."] + notes[2..]
  expect indexed(chapter) == [
    "Gideon v. Wainwright, 372 U.S. 335 (1963): 5, 6",
    "Mapp v. Ohio, 367 U.S. 643 (1961): 3, 4",
    "Terry v. Ohio, 392 U.S. 1 (1968): 1",
  ]
}

test "an id. in the same note doesn't reach past such words either" {
  expect printed(traced(["{terry}.", "Id. at 5; {blackstone}; id. at *224."]))[1]
    == "Id. at 5; {blackstone}; [query: id. at *224]."
  expect printed(traced(["{terry}.", "See {blackstone}. Terry, 392 U.S. at 5."]))[1]
    == "See {blackstone}. Terry, 392 U.S. at 5."
}

// Three ways to cite Terry, which the chapter's first note gives in full.
const readable: List<Text> = [terry, "Terry, 392 U.S. at 22", "Terry, supra note 1"]

const unreadable: List<Text> = [
  blackstone,
  "U.N. Charter art. 2, ¶ 4",
  "Magna Carta cl. 39",
  "Genesis 3:7",
  "“Stop and frisk” (a film)",
  "the sources that he collects",
]

// A is the source that can be read, and B is the one that can't.
const lists: List<Text> = [
  "<A>; <B>.",
  "<B>; <A>.",
  "<B>; See <A>.",
  "<A>;<B>",
  "<A> (holding so); see also <B> (same).",
  "<A> (“It is so.”); <B>; <A>.",
  "<A> (an open parenthesis; <B>.",
  "<A>, cert. denied; <B>.",
  "<A>, app. A; <B>.",
  "It was so held in <A>; but cf. <B>.",
  "<A>. See <B>.",
  "<A>. But see <B>.",
  "<A>. It is “so.” Cf. <B>.",
  "<A>. It is so in the U.S. See, e.g., <B>.",
  "<A>. (See generally <B>.)",
  "Accord <B>. <A>.",
  "See <B> (quoting <A>).",
  "See <B>, and <A>.",
  "Compare <A>, with <B>.",
]

// These cite one source, whatever their prose.
const singles: List<Text> = [
  "<A>.",
  "See, e.g., <A>; but see <A>; and <A>.",
  "Compare <A>, with <A>.",
  "See the Court's opinion in <A>.",
  "See, for example, <A>, for the rule.",
  "The Court in <A> said so; see also <A>.",
  "<A> (holding so; citing <B>).",
  "See <A> (a (b; c) d; e) (“Say a); then b.”).",
  "<A>. Nobody doubts it. Some agree; others are silent.",
  "Some agree; others are silent. See <A>.",
  "It says “it is fair; it is due” in <A>.",
  "It says \"it is fair; it is due\" in <A>.",
  "It says ‘it’s fair; it’s due’ in <A>.",
  "<A>. We see no harm, and nor did the Holy See.",
  "<A>. But the sign said, “Stop. See no evil.”",
]

fn filled(shape: Str, a: Str, b: Str) -> Text { shape.replace("<A>", a).replace("<B>", b) }

test "an id. after any list is queried, and the list's own words are left alone" {
  for shape in lists {
    for b in unreadable {
      for a in readable {
        list = filled(shape, a, b)
        chapter = traced(["{terry}.", list, "Id. at 5."])
        expect "{list} {printed(chapter)[2]}" == "{list} [query: Id. at 5]."
        expect printed(chapter)[1].contains(b)
        expect indexed(chapter) == ["Terry v. Ohio, 392 U.S. 1 (1968): 1, 2"]
      }
    }
  }
}

test "an id. after one source is traced, whatever prose is around it" {
  for shape in singles {
    for a in readable {
      note = filled(shape, a, blackstone)
      last = printed(traced(["{terry}.", note, "Id. at 5."]))[2]
      expect "{note} {last}" == "{note} Id. at 5."
    }
  }
}

test "words before a citation count if a comma sets them off from it" {
  expect printed(traced(["See {blackstone}, quoted in {terry}.", "Id."]))[1] == "[query: Id.]."
  expect printed(traced(["See 303 Creative LLC v. Elenis, 600 U.S. 570 (2023).", "Id."]))[1]
    == "Id."
}

data Drawn { is_list: Bool, shape: u8, a: u8, b: u8 }

test "however notes are rearranged, no id. is written after a list" (
  drawn: List<Drawn>,
  steps: List<Step>,
  rules: HouseRules,
) {
  set_time_limit(120s)
  var notes: List<Text> = ["{terry}."], is_list: List<Bool> = [false]
  for it in drawn.first_items(6) {
    shape = if it.is_list { pick(lists, it.shape) } else { pick(singles, it.shape) }
    notes.extend([filled(shape, pick(readable, it.a), pick(unreadable, it.b)), "{terry}."])
    is_list.extend([it.is_list, false])
  }

  var chapter = traced(notes)
  for step in steps { take_step(edit chapter, step) }
  expect read_desk(json.encode(Desk(chapter)))?.chapter == chapter

  numbers = chapter.passages().filter_map(passage => passage.note?.pasted_as)
  texts = printed(chapter, rules)
  for i in 1..texts.size {
    if is_list[numbers[i - 1] - 1] { expect not texts[i].starts_with(rules.id_word.capital) }
  }
}

test "a source that has a sentence to itself counts, though it has no signal" {
  expect printed(traced(["{terry}. {blackstone}.", "Id. at *224."]))[1] == "[query: Id. at *224]."
}

// Citations in no form that the page reads. Unlike prose, they need no signal to stand as a source.
const citation_sentences: List<Text> = [
  blackstone,
  "U.N. Charter art. 2, ¶ 4",
  "U.N. Charter",
  "Magna Carta cl. 39",
  "Genesis 3:7",
  "Smith, slip op. at 7",
  "Hamlet act 3, sc. 1",
  "Fed. R. Evid. 702 (on experts)",
  "Al Bo, Lies, N.Y. Times, May 2, 2018, at A1 (reporting that it is so)",
]

const prose_sentences: List<Text> = [
  "Nobody doubts it",
  "Congress acted in 1986",
  "Justice Harlan agreed",
  "“The People Speak”",
  "Emphasis added",
  "Doubtful",
]

test "a sentence beside a citation brings a query just if it's a citation too" {
  for shape in ["<A>. <B>.", "<B>. <A>.", "<A>. It is so. <B>. Nobody doubts it."] {
    for a in readable {
      for b in citation_sentences + prose_sentences {
        note = filled(shape, a, b)
        expected = if prose_sentences.has(b) { "Id. at 5." } else { "[query: Id. at 5]." }
        expect "{note} {printed(traced(["{terry}.", note, "Id. at 5."]))[2]}" == "{note} {expected}"
      }
    }
  }
}

test "a short sentence that ends with a year isn't an authority" {
  expect indexed(traced(["18 U.S.C. § 5. Repealed in 1986."])) == ["18 U.S.C. § 5: 1"]
}

test "a year makes a citation of a title, and not of prose that says when" {
  for verb in ["Repealed", "Decided", "Amended by Congress", "Not"] {
    for when in ["in 1986", "in May 1986", "on May 2, 1986", "after 1986", "before 1986"] {
      expect indexed(traced(["{verb} {when}."])) == []
    }
  }

  for title in ["Privacy Act of 1974", "Al Bo, Life in 1984", "Report on Spies, May 2, 1986"] {
    expect indexed(traced(["{title}."])) == ["{title}: 1"]
  }
}
