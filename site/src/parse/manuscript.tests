// A line for each page, with a bar between its passages.
fn outline(text: Str) -> List<Text> {
  read_manuscript(text).pages.map(page => "{page.number}: {page.passages.map(summary).join(" | ")}")
}

fn summary(passage: PastedPassage) -> Text {
  sign = match passage.prose.setting {
    :heading => "#"
    :new_paragraph => "¶"
    :run_on => ""
  }

  note = if passage.note is some(note) { "<{note.number} {note.text}>" } else { "" }
  "{sign}{passage.prose.before}{note}{passage.prose.after}"
}

test "a chapter is cut into pages, and into a passage for each note" {
  text = """
    # Spies
    [page 41]
    One. Two.[1] Three.² Four.

    1. First.
    2. Second.

    --- 42 ---
    p. 43
    Five.[3]
    [3] Third.
    """
  expect outline(text) == [
    "41: #Spies | ¶One. Two.<1 First.> | Three.<2 Second.> | Four.",
    "42: ",
    "43: ¶Five.<3 Third.>",
  ]
  expect read_manuscript(text).warnings == []
}

test "a call in the middle of a sentence keeps the rest of that sentence" {
  expect outline("In Katz,[1] the U.S. lost. Then[2], and later[3] it won.\n1. A.\n2. B.\n3. C.")
    == ["1: ¶In Katz,<1 A.> the U.S. lost. | Then<2 B.>, | and later<3 C.> it won."]
}

test "wrapped lines are joined, even where one begins with a number" {
  expect outline("One\ntwo.[1]\r\n\r\n1.\tKatz, 389\u{a0}U.S. at\n351. So.")
    == ["1: ¶One two.<1 Katz, 389 U.S. at 351. So.>"]
}

test "an endnote is on the page that calls it" {
  expect outline("[page 1]\nOne.[1]\n[page 2]\n1. A.") == ["1: ¶One.<1 A.>", "2: "]
}

test "with Markdown's notes, a numbered list is only text" {
  expect outline("1. One [2].[^1]\n\n[^1]: A.") == ["1: ¶1. One [2].<1 A.>"]
}

test "Markdown's italics are dropped from the notes" {
  expect outline("[^1]: *See id.* at *3; _Katz_, 603 U.S. ___, ___.")
    == ["1: <1 See id. at *3; Katz, 603 U.S. ___, ___.>"]
}

test "notes can be pasted without the text" {
  text = "[page 7]\n4. A.\n5. B."
  expect outline(text) == ["7: <4 A.> | <5 B.>"] and read_manuscript(text).warnings == []
}

test "guesses are reported" {
  text = "One.[1] Two.[3] Three.[9]\n1. A.\n2. B.\n3. C.\n[page 8]\nFour [page 9] five."
  expect outline(text)[0] == "7: ¶One.<1 A.> | <2 B.> | Two.<3 C.> | Three.[9]"
  expect read_manuscript(text).warnings == [
    "What comes before the mark for page 8 is taken as page 7.",
    "A page mark near line 6 is ignored, as it isn't on its own line.",
    "“[9]” near line 1 has no note, and stays as text.",
    "Nothing calls note 2, so it stays where it's printed.",
  ]
}

test "shorthand outside the notes is reported, as when a note runs on after a blank line" {
  expect read_manuscript("[page 1]\n1. A.\n\nId. at 5.").warnings
    == ["Shorthand near line 4 isn't in a note, so it won't be traced or repaired."]
}

test "what can't be guessed is refused" {
  expect read_manuscript("Only prose.") fails Unreadable { .. }
  expect read_manuscript("1. A.\n\n1. B.") fails Unreadable {
    message: "Lines 1 and 3 both begin a note 1.",
  }

  expect read_manuscript("[page 5]\n1. A.\n[page 4]") fails Unreadable {
    message: "Line 3 marks page 4, but it comes after page 5.",
  }
}

test "any text is read or refused" (text: Text) {
  _ = read_manuscript("{text}\n\n1. A.") catch Unreadable { return }
}

test "a line that wraps before a date's year doesn't begin a note" {
  expect outline("1. Doe v. Roe, 12 F.3d 45 (9th Cir.\n1990) (holding so).\n2. Id.")
    == ["1: <1 Doe v. Roe, 12 F.3d 45 (9th Cir. 1990) (holding so).> | <2 Id.>"]
}

test "a star or an underscore that closes no italics is kept" {
  expect outline("1. See https://youtu.be/abc_.") == ["1: <1 See https://youtu.be/abc_.>"]
}

test "a note's second paragraph is joined to it" {
  text = "[page 1]\nA.[1] B.[2]\n1. So.\n\nSee Mapp v. Ohio, 367 U.S. 643 (1961).\n\n2. Id."
  expect read_manuscript(text).warnings == []
  expect note_texts(text) == ["So. See Mapp v. Ohio, 367 U.S. 643 (1961).", "Id."]
}

const long_notes: List<Text> = [
  "See Doe v. Roe, 12 F.3d 45, 47 (9th Cir. 1990) (citing Fed. R. Evid. 702. So.) and 389 U.S. 347. So.",
  "Al Bo, Lies (2d ed. 1990) (on A* search); Order No. 22-___, https://youtu.be/abc_; id. at 5. So.",
  "H.R. Rep. No. 99. See p. 7. Brief (No. 16) (Jan. 5, 2021) at *3. So.",
]

fn note_texts(text: Str) -> List<Text> { read_manuscript(text).notes().map(note => note.text) }

test "a note is read to the letter, wherever its line wraps" {
  for note in long_notes {
    for at, byte in note.bytes {
      if byte != ' ' { continue }
      expect note_texts("1. {note[..at]}\n{note[at + 1..]}\n2. Id.\n4. Id.") == [note, "Id.", "Id."]
    }
  }
}

test "italics around any run of words are dropped, and nothing else is" {
  words = "See Katz v. Ohio, at A1 (quoting Bo, supra).".split(' ').list()
  for mark in ["*", "**", "_"] {
    for from in 0..6 {
      for to in from + 1..=6 {
        parts = [
          words[..from].join(" "),
          mark + words[from..to].join(" ") + mark,
          words[to..].join(" "),
        ]
        expect note_texts("1. {parts.join(" ")} A* or b_.") == ["{words.join(" ")} A* or b_."]
      }
    }
  }
}

test "wherever a note is broken off, a citation that's left outside it is reported" {
  for citation in ["Mapp v. Ohio, 367 U.S. 643 (1961)", "18 U.S.C. § 5", "Al Bo, Lies 5 (1990)"] {
    for rest in [
      "\n\n{citation}.\n[page 2]\n",
      "\n[page 2]\n    {citation}.\n\n",
      "\n[page 2]\nC.\n\n{citation}.\n",
    ] {
      warnings = read_manuscript("[page 1]\nA.[1] B.[2]\n1. See also{rest}2. So.").warnings
      expect warnings.size == 1 and warnings[0].starts_with("A citation near line")
    }

    // The text may cite what it likes where it calls a note.
    expect read_manuscript("[page 1]\nIt is in {citation}.[1]\n1. So.").warnings == []
  }
}

test "italics may open after a dash, a bracket or a quotation mark" {
  expect note_texts("1. So—*see id.* at 5 (*quoting* “*Bo* is”).")
    == ["So—see id. at 5 (quoting “Bo is”)."]
}
