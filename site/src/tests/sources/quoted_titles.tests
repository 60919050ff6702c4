// An article whose title is in quotation marks is read whole.
import ../helpers/chapters {
  indexed, offered, pick, printed, retyped, traced, unread_words, without,
}

const reich = "Charles A. Reich, “The New Property,” 73 Yale L.J. 733"
const terry = "Terry v. Ohio, 392 U.S. 1"

const with_reich: List<Text> = [
  "{reich}, 740 (1964).",
  "Id. at 741.",
  "{terry}, 21 (1968).",
  "Id.",
  "Reich, supra note 1, at 742.",
]

test "an article whose title is in quotation marks is read whole, and keeps them" {
  chapter = traced(with_reich)
  expect indexed(chapter)[1] == "{reich} (1964): 1, 2, 5"
  expect printed(chapter)[..3] == with_reich[..3] and printed(chapter)[4] == with_reich[4]
  shorter = printed(without(chapter, 1))
  expect shorter[0] == "{reich}, 741 (1964)." and shorter[3] == with_reich[4]
}

// Each author, and the name that shorthand has for her.
const authors: List<(Text, Text)> = [
  ("Charles A. Reich", "Reich"),
  ("Al Bo & Cy Do", "Bo & Do"),
  ("Al Bo, Jr.", "Bo"),
  ("Al Bo et al.", "Bo et al."),
]

const titles: List<Text> = [
  "The New Property",
  "Lies",
  "The new property, and how it grew",
  "Katz v. United States: See No Evil; Hear None",
  "Rethinking 42 U.S.C. § 1983",
  "It Is So. Or Is It",
]

// What goes on either side of a title.
const marks: List<(Text, Text)> = [
  ("“", ",”"),
  (`"`, `,"`),
  ("“", "”,"),
  ("“", "?”"),
  ("“", "?”,"),
  ("“", ".”"),
]

test "any title in quotation marks is in its row, and in each full citation" (
  drawn: (u8, u8, u8, u8),
) {
  ((author, name), (opening, closing)) = (pick(authors, drawn.0), pick(marks, drawn.1))
  article = "{author}, {opening}{pick(titles, drawn.2)}{closing} 73 Yale L.J. 733"
  lead = pick(["", "See ", "{terry} (1968); ", "It is so. "], drawn.3)
  notes: List<Text> = ["{lead}{article}, 740 (1964).", "Aside.", "{name}, supra note 1, at 742."]
  chapter = traced(notes)
  expect printed(chapter) == notes and unread_words(chapter) == []
  expect indexed(chapter).last() == "{article} (1964): 1, 3"
  expect printed(without(chapter, 1))[1] == "{article}, 742 (1964)."
  expect indexed(retyped(chapter, 1, "It is so. {notes[0]}")) == indexed(chapter)
}

test "so is one in single marks, or in a journal that doesn't say it's one, or with no author" {
  for article in [
    "Al Bo, ‘Lies and Spies,’ 7 Yale L.J. 5",
    "Al Bo, 'Lies and Spies,' 7 Yale L.J. 5",
    "Al Bo, “Lies and Spies,” 12 Ethics 45",
    "Al Bo, “What is a Lie?,” 12 Ethics 45",
    "Al Bo, “eBay and lies,” 7 Yale L.J. 5",
    "Note, “Lies and Spies,” 7 Yale L.J. 5",
    "“Lies and Spies,” 7 Yale L.J. 5",
  ] {
    chapter = traced(["See {article} (1990).", "Aside.", "{article}, 50 (1990)."])
    expect indexed(chapter) == ["{article} (1990): 1, 3"]

    // Its shorthand reads back as it prints.
    expect printed(traced(printed(chapter))) == printed(chapter)
    expect not printed(chapter)[2].contains("”,")
  }
}

test "it's the same article in other marks or none, and shorthand may quote its title" {
  notes: List<Text> = [
    "{reich} (1964).",
    `Charles A. Reich, "The New Property," 73 Yale L.J. 733 (1964).`,
    "Charles A. Reich, The New Property, 73 Yale L.J. 733 (1964).",
    "Aside.",
    "Reich, “The New Property,” supra note 1, at 742.",
  ]
  expect indexed(traced(notes)) == ["{reich} (1964): 1, 2, 3, 5"]
  expect printed(traced(notes))[4] == notes[4] and offered(traced(notes)) == []
}

test "an unsigned one is filed under its first word, and not under its mark" {
  articles: List<Text> = ["Al Bo, Lies, 7 Yale L.J. 5 (1990)", "“Zebras,” 8 Yale L.J. 5 (1991)"]
  expect indexed(traced(articles.map(it => "{it}."))) == ["{articles[0]}: 1", "{articles[1]}: 2"]
}

test "a quotation from an article or a case isn't taken for its title" {
  for lead in [
    "As Reich put it, “property is a fence,”",
    "According to Charles Reich, “Property is a fence,”",
    "Indeed, “Property is a fence,”",
    "Reich called it “The New Property,”",
    "“Property is a fence.”",
  ] {
    for report in ["73 Yale L.J. 733, 771 (1964)", "392 U.S. 1, 9 (1968)"] {
      chapter = traced(["{reich} (1964); {terry} (1968).", "{lead} {report}."])
      expect printed(chapter)[1].starts_with("{lead} ")
    }
  }
}
