// The editor marks words that the page couldn't read as a citation.
import ../../amending/marking { Refusal }
import ../../rules/arranging { Place, move }
import ../../rules/chapter { Chapter }
import ../../rules/house { HouseRules }
import ../helpers/chapters {
  answered, indexed, marked, merged, moved_to_end, named, offered, printed, retyped, traced,
  unread_words, without,
}

const blackstone = "4 William Blackstone, Commentaries"
const terry = "Terry v. Ohio, 392 U.S. 1, 21 (1968)"
const mapp = "Mapp v. Ohio, 367 U.S. 643, 655 (1961)"

const commentaries: List<Text> = [
  "{blackstone} *223.",
  "Id. at *224.",
  "{terry}.",
  "Blackstone, supra note 1, at *226.",
  "Id.",
]

fn with_blackstone(chapter: Chapter, number: Int = 1, name: Str = "Blackstone") -> Chapter {
  marked(chapter, number, "{blackstone} *223", "*223", :book, name)
}

test "a marked book settles its queries, has one row, and is in full wherever it's first" {
  pasted = traced(commentaries)
  expect offered(pasted).size == 3 and unread_words(pasted) == ["{blackstone} *223"]

  // With no name from the editor, it takes the author's.
  for name in ["Blackstone", ""] {
    chapter = with_blackstone(pasted, name: name)
    expect printed(chapter) == commentaries and unread_words(chapter) == []
    expect indexed(chapter)[1..] == ["{blackstone}: 1, 2, 4, 5"]
    expect printed(without(chapter, 1)) == ["{blackstone} *224."] + commentaries[2..]
  }
}

test "a query is settled by where it was written, and not by where it has been moved" {
  var chapter = traced(commentaries[..2] + ["{terry}; {mapp}.", "Id. at 660."])
  move(edit chapter, Place { page: 1, index: 0 }, Place { page: 3, index: 1 })
  move(edit chapter, Place { page: 3, index: 0 }, Place { page: 1, index: 0 })
  chapter = with_blackstone(chapter)
  expect printed(chapter)[1] == "[query: Id. at 660]." and offered(chapter) == ["{mapp} or {terry}"]
  expect printed(chapter)[3] == "Blackstone, supra note 1, at *224."
  expect indexed(chapter)[2] == "{blackstone}: 1, 4"
}

test "nor does it count that the note before was edited, unless these words are new there" {
  pasted = traced(commentaries[..2])
  edited = with_blackstone(retyped(pasted, 1, "{terry}. See {blackstone} *223."))
  expect printed(edited)[1] == "Blackstone, supra note 1, at *224."

  replaced = retyped(traced(["Magna Carta cl. 39.", "Id. at 5."]), 1, commentaries[0])
  expect printed(with_blackstone(replaced))[1] == "[query: Id. at 5]."
}

test "a query is settled though the words that it followed have another pinpoint now, or are gone" {
  pasted = traced(["{blackstone} *5.", "Id.", "{terry}.", commentaries[0]])
  for changed in [retyped(pasted, 1, "See {blackstone} *6."), without(pasted, 1)] {
    chapter = with_blackstone(changed, printed(changed).size)
    expect offered(chapter) == [] and printed(chapter).has("{blackstone} *5.")
  }

  // While they're still there, they're hers to mark.
  expect printed(with_blackstone(pasted, 4))[1] == "[query: Id.]."
}

test "no id. is traced through a query that was answered otherwise, even once that's gone" {
  pasted = traced(["{terry}.", "{blackstone} *223; id.", "Id. at 5.", commentaries[0]])
  chapter = with_blackstone(answered(pasted, 0), 2)
  expect printed(named(without(chapter, 2), "Terry", "T"))[1] == "[query: Id. at 5]."
}

const restatement = "Restatement (Second) of Torts"

test "a query that's still in doubt offers the marked source" {
  notes: List<Text> = ["{terry}; {restatement} § 652B cmt. a (Am. L. Inst. 1977).", "Id. § 652D."]
  words = "{restatement} § 652B cmt. a (Am. L. Inst. 1977)"
  chapter = marked(traced(notes), 1, words, "§ 652B cmt. a", :other)
  expect printed(chapter) == [notes[0], "[query: Id. § 652D]."]
  expect offered(chapter) == ["{words} or {terry}"]
  expect printed(answered(chapter, 0))[1] == "{restatement} § 652D (Am. L. Inst. 1977)."
  expect indexed(answered(chapter, 0))[1] == "{restatement} (Am. L. Inst. 1977): 1, 2"
}

test "so does one that followed no citation, or named its note, or has the name of other words" {
  chapter = with_blackstone(traced([
    commentaries[0],
    "It is so.",
    "Id.",
    "Coke, supra note 1.",
    "3 William Blackstone, Commentaries *5.",
    "Blackstone, supra note 9.",
  ]))
  expect offered(chapter) == ["{blackstone} *223", blackstone, blackstone]
}

test "words in a sentence of prose can be marked, and what was resolved isn't reopened" {
  chapter =
    traced(["{terry}. It is in Magna Carta cl. 39.", "Id. at 5.", "So says Bracton.", "Id. at 7."])
  both =
    marked(marked(chapter, 1, "Magna Carta cl. 39.", "cl. 39.", :statute), 3, "Bracton", "", :book)
  expect printed(both)[1..] == ["Terry, 392 U.S. at 5.", "So says Bracton.", "Id. at 7."]
  expect indexed(both)[1..] == ["Magna Carta: 1", "Bracton: 3, 4"]
}

test "each reference has its own pinpoint in the marked place, or else at the end" {
  for (words, pin, row, promoted) in [
    ("Hansard, at col. 5 (Lords)", "col. 5", "Hansard (Lords)", "Hansard, at 9 (Lords)"),
    ("Hansard at col. 5", "at col. 5", "Hansard", "Hansard at 9"),
    ("Digest of Justinian, 48.19", "48.19", "Digest of Justinian", "Digest of Justinian, 9"),
    ("Magna Carta", "", "Magna Carta", "Magna Carta, at 9"),
    (
      "the Koran (1734) [www.a.b]",
      "",
      "the Koran (1734) [www.a.b]",
      "the Koran (1734), at 9 [www.a.b]",
    ),
    ("clause 39 of Magna Carta", "clause 39", "of Magna Carta", "9 of Magna Carta"),
  ] {
    chapter = marked(traced(["See {words}.", "Id. at 9."]), 1, "{words}.", pin, :other)
    expect printed(chapter) == ["See {words}.", "Id. at 9."] and indexed(chapter) == ["{row}: 1, 2"]
    expect printed(without(chapter, 1)) == ["{promoted}."]
  }
}

test "an abbreviation keeps its period, and so does the sentence that it ended" {
  chapter =
    marked(traced(["See Charter of Acme Co.", "Id."]), 1, "Charter of Acme Co.", "", :other, "Acme")
  expect printed(chapter) == ["See Charter of Acme Co.", "Id."]
  expect printed(moved_to_end(chapter, 1)) == ["Charter of Acme Co.", "See id."]
  expect printed(moved_to_end(chapter, 1), HouseRules { id_use: :not_at_all })[1]
    == "See Acme, supra note 1."
}

test "words whose row is already there are that source" {
  pasted =
    traced([commentaries[0], "{terry}.", "It is so (see {blackstone} *300).", "Id. at *301."])
  chapter = marked(with_blackstone(pasted), 3, "{blackstone} *300).", "*300).", :book)
  expect printed(chapter)[2..]
    == ["It is so (see Blackstone, supra note 1, at *300).", "Id. at *301."]
  expect indexed(chapter)[1..] == ["{blackstone}: 1, 3, 4"]
}

test "a marked case with a volume takes the house's form, and keeps its opinions apart" {
  words = "R v Woollin [1999] 1 AC 82, 96 (HL)"
  steyn = "(Steyn, J., concurring)"
  pasted =
    traced(["See {words} {steyn}.", "Id. at 97.", "{terry}.", "Woollin, supra note 1, at 90."])
  chapter = marked(pasted, 1, "{words} {steyn}", "96", :case, "Woollin")
  expect printed(chapter)[3] == "Woollin, 1 AC at 90."
  expect printed(chapter, HouseRules { case_form: :supra })
    == printed(pasted)[..1] + ["Id. at 97.", "{terry}.", "Woollin, supra note 1, at 90."]
  expect printed(without(chapter, 1))[0] == "R v Woollin [1999] 1 AC 82, 97 (HL) {steyn}."
}

test "words that cut a reference, or take in shorthand or several citations, are refused" {
  chapter =
    traced(["See {terry}; {mapp}.", "Bracton; id.; Terry, 392 U.S. at 5; see supra note 1."])
  expect marked(chapter, 1, "See Terry v. Ohio", "", :case) fails Refusal.cuts(terry)
  expect marked(chapter, 1, "392 U.S. 1", "", :case) fails Refusal.cuts(terry)
  expect marked(chapter, 1, "{terry}; {mapp}", "", :case) fails Refusal.several
  expect marked(chapter, 2, "Bracton; [query: id.]", "", :book) fails Refusal.shorthand(
    "[query: id.]"
  )
  expect marked(chapter, 2, "Terry, 392 U.S. at 5", "5", :case) fails Refusal.shorthand(_)
  expect marked(chapter, 2, "see supra note 1", "", :book) fails Refusal.shorthand("supra note 1")
  expect marked(chapter, 2, "Bracton", "Bracton", :book) fails Refusal.stray_pin
  expect marked(chapter, 2, ";", "", :book) fails Refusal.no_words
}

test "a query takes in all of the name that the marked source is known by" {
  notes = commentaries[..1] + ["{terry}.", "Blackstone, Commentaries, supra note 1, at *5.", "Id."]
  expect printed(with_blackstone(traced(notes), name: "")) == notes
  expect printed(with_blackstone(traced(notes)))[2..] == ["Blackstone, supra note 1, at *5.", "Id."]

  joined = commentaries[..1] + ["{terry}.", "See Laws and Customs, supra note 1, at *5.", "Id."]
  chapter = with_blackstone(traced(joined), name: "Laws and Customs")
  expect printed(chapter) == joined and unread_words(chapter) == []
}

test "a marked citation outlasts an edit of its note, and of its pinpoint" {
  chapter = without(with_blackstone(traced(commentaries)), 1)
  for (typed, pin) in [
    ("See {blackstone} *224.", "*224"),
    ("{blackstone} *22.", "*22"),
    ("{blackstone} *224–25 (so holding).", "*224–25"),
    ("It is in {blackstone} bk. IV, ch. 5 and so on.", "bk. IV, ch. 5"),
    ("So (see {blackstone} *3). Nobody doubts it.", "*3"),
    ("{blackstone}.", ""),
    ("{blackstone} *5 [https://perma.cc/A-1].", "*5"),
  ] {
    edited = retyped(chapter, 1, typed)
    expect printed(edited) == [typed] + commentaries[2..] and unread_words(edited) == []
    expect edited.references()[0].cite()?.pin == pin and indexed(edited).size == 2
    expect indexed(edited)[1].starts_with(blackstone) and indexed(edited)[1].ends_with(": 2, 4, 5")
  }
}

test "marked words are that source when they're typed in another note, unless they're only prose" {
  words = "{restatement} § 652B cmt. a (Am. L. Inst. 1977)"
  chapter =
    marked(traced(["See {words}.", "Bracton.", "Aside."]), 1, words, "§ 652B cmt. a", :other)
  typed = "See {restatement} § 652D cmt. b, illus. 2 (Am. L. Inst. 1977); id. § 5."
  expect printed(retyped(chapter, 3, typed))[2] == typed
  expect indexed(retyped(chapter, 3, typed)) == ["{restatement} (Am. L. Inst. 1977): 1, 3"]

  with_bracton = marked(chapter, 2, "Bracton", "", :book)
  for other in [
    "So Bracton says.",
    "So says Bracton.",
    "See Bracton Society, Papers 5 (1990).",
    "See Bractons.",
  ] {
    expect indexed(retyped(with_bracton, 3, other)).has("Bracton: 2")
  }

  expect indexed(retyped(with_bracton, 3, "See Bracton, at 5.")).has("Bracton: 2, 3")
}

test "a marked wording that has been merged is the merged source when it's typed" {
  chapter =
    with_blackstone(traced([commentaries[0], "4 William Blackstone, Laws 9 (1769).", "Aside."]))
  edited = retyped(merged(chapter, "Laws", "Commentaries"), 3, "See {blackstone} *7.")
  expect indexed(edited) == ["4 William Blackstone, Laws (1769): 1, 2, 3"]
  expect printed(edited)[2] == "See id. at *7."
}

test "an id. keeps a pinpoint that only the editor could read, when its note is edited" {
  words = "{restatement} § 652B cmt. a (Am. L. Inst. 1977)"
  chapter = marked(traced(["See {words}.", "Id. § 5."]), 1, words, "§ 652B cmt. a", :other)
  edited = retyped(moved_to_end(chapter, 1), 2, "Cf. id. § 652B cmt. a.")
  expect printed(without(edited, 1)) == ["Cf. {words}."]
}

test "so does one after a number that was left out of the marked words" {
  words = "William Blackstone, Commentaries *223"
  chapter = moved_to_end(marked(traced(["4 {words}.", "Id."]), 1, words, "*223", :book), 1)
  expect printed(retyped(chapter, 2, "See 4 id.")) == ["{words}.", "See 4 id."]
}

test "an edit doesn't take the same words in the prose for the marked ones" {
  chapter = marked(traced(["Bracton wrote. See Bracton.", "Id. at 5."]), 1, "Bracton", "", :book)
  edited = retyped(chapter, 1, "So Bracton says. Bracton wrote. See Bracton.")
  expect printed(moved_to_end(edited, 1))[1] == "So Bracton says. Bracton wrote. See Bracton."
  expect printed(moved_to_end(named(edited, "Bracton", "B"), 1))[1]
    == "So Bracton says. Bracton wrote. See B, supra note 1."
}
