// A sentence that only cites a Restatement's comment counts as a source, though it can't be read.
import ../helpers/chapters { indexed, offered, printed, traced, unread_words }

const terry = "Terry v. Ohio, 392 U.S. 1"
const comment = "Restatement (Second) of Torts § 652B cmt. c (Am. L. Inst. 1977)"

const notes: List<Text> = [
  "Charles A. Reich, The New Property, 73 Yale L.J. 733, 740 (1964).",
  "Id. at 741.",
  "{terry}, 21 (1968). {comment}.",
  "Id.",
  "Reich, supra note 1, at 742.",
]

test "a sentence that only cites a comment is listed, and the id. after it is queried" {
  chapter = traced(notes)
  expect printed(chapter) == notes[..3] + ["[query: Id.].", notes[4]]
  expect unread_words(chapter) == [comment] and offered(chapter).size == 1
  expect indexed(chapter)[0] == "{terry} (1968): 3"
}

const restatements: List<Text> = [
  "Restatement (Second) of Torts § 652B",
  "Restatement of Contracts § 90",
  "Restatement (Third) of Foreign Rels. L. § 102",
  "Restatement (Third) of Torts: Prods. Liab. § 2",
]

const subdivisions: List<Text> = [
  "cmt. a",
  "cmt. c",
  "cmt. aa",
  "cmt. d(1)",
  "cmts. b–d",
  "cmts. a, c",
  "cmts. b & c",
  "comment b",
  "Comment f",
  "cmt. c, illus. 3",
  "cmt. b, reporter's note",
  "cmt. e & reporters’ note 2",
]

test "any lettered subdivision is listed whole in a sentence of its own, as it is after See" {
  for work in restatements {
    for subdivision in subdivisions {
      for date in ["", " (Am. L. Inst. 1977)"] {
        citation = "{work} {subdivision}{date}"
        for shape in ["<B>.", "<A>. <B>.", "<A>. See <B>.", "<B>. <A>.", "<A>. <B>. It is so."] {
          note = shape.replace("<A>", "{terry} (1968)").replace("<B>", citation)
          chapter = traced([note, "Id."])
          expect (note, unread_words(chapter)) == (note, [copy citation].list())
          expect printed(chapter) == [note, "[query: Id.]."]
        }
      }
    }
  }
}

test "prose about a comment is still only prose" {
  for prose in [
    "Section 652B cmt. c says so",
    "Congress made no comment",
    "Its Comment was a joke",
  ] {
    expect printed(traced(["{terry} (1968). {prose}.", "Id."]))[1] == "Id."
  }
}
