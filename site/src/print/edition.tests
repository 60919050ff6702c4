import ../rules/arranging { Place, move, remove }
import ../tests/helpers/chapters { printed, traced_on_one_page }

const katz = "Katz v. United States, 389 U.S. 347, 351 (1967)"
const westin = "Alan F. Westin, Privacy and Freedom 7 (1967)"

fn at(index: Size) -> Place { Place { page: 0, index } }

test "a citation in full prints as it was written" {
  notes = [
    "See {katz} (Harlan, J., concurring).",
    "Orin S. Kerr, The Case, 107 Mich. L. Rev. 561, 563 n.2 (2009) [hereinafter Case].",
    "Stored Communications Act, 18 U.S.C. § 2703(d) (2018); U.S. Const. amend. XIV, § 1.",
    "Al Bo, Spies, in Essays 12, 15 (Cy Do ed., 1990); {westin}; 5 U.S. (1 Cranch) 137 (1803).",
    "Doe v. Roe, 2015 WL 1234, at *3 (D. Del. 2015); Al Bo, Lies, N.Y. Times, May 2, 2018, at A1.",
    "Fed. R. Evid. 702; Restatement of Torts § 652B (1977); https://example.com/a.",
  ]
  expect printed(traced_on_one_page(notes)) == notes.map(note => Text(note))
}

test "when an id. is moved ahead, it's given in full with the page that it had carried" {
  var chapter = traced_on_one_page(["{katz}.", "Id.", "{westin}.", "See id. at 9."])
  move(edit chapter, at(1), at(0))
  move(edit chapter, at(3), at(1))
  expect printed(chapter) == [
    "{katz}.",
    "See Alan F. Westin, Privacy and Freedom 9 (1967).",
    "Katz, 389 U.S. at 351.",
    "Westin, supra note 2, at 7.",
  ]
}

test "when the full citation is removed, the next reference takes its place" {
  var chapter = traced_on_one_page([
    "{westin}.",
    "{katz}.",
    "Westin, supra note 1, at 9.",
    "Katz, 389 U.S. at 361.",
  ])
  remove(edit chapter, at(0))
  expect printed(chapter)[1] == "Alan F. Westin, Privacy and Freedom 9 (1967)."
}

test "a source that has been removed doesn't make a short name ambiguous" {
  var chapter = traced_on_one_page([
    "Al Bo, Lies (1990).",
    "Al Bo, Spies (1991); {katz}; Al Bo, Spies 5 (1991).",
  ])
  expect printed(chapter)[1].ends_with("; Al Bo, Spies 5 (1991).")
  remove(edit chapter, at(0))
  expect printed(chapter)[0].ends_with("; Bo, supra, at 5.")
}

test "a case in a database keeps its number in the short form" {
  chapter =
    traced_on_one_page(["Doe v. Roe, 2015 WL 1234 (D. Del. 2015); {katz}.", "Doe, 2015 WL at 9."])
  expect printed(chapter)[1] == "Doe, 2015 WL 1234, 9."
}

test "id. has a capital only where a sentence starts, and never a second period" {
  chapter = traced_on_one_page(["{katz}.", "{katz}. “So.” {katz}; cf. {katz}. Cf. {katz} (same)."])
  expect printed(chapter)[1] == "Id. “So.” Id.; cf. id. Cf. id. (same)."
  expect printed(chapter, HouseRules { id_word: :ibid })[1]
    .starts_with("Ibid. “So.” Ibid.; cf. ibid.")
}

test "a reference to other notes follows them, and is flagged when they've gone" {
  var chapter = traced_on_one_page(["A.", "B.", "C.", "See supra notes 1–3.", "See supra note 1."])
  move(edit chapter, at(0), at(4))
  expect printed(chapter)[2..4] == ["See supra notes 1–2 and infra note 5.", "See infra note 5."]
  remove(edit chapter, at(4))
  expect printed(chapter)[2..4] == ["See supra notes 1–2.", "See [query: supra note 1]."]
}

test "an id. in doubt is flagged wherever it's moved, and nothing is id. after it" {
  var chapter =
    traced_on_one_page(["{katz}; {westin}.", "Id. at 5.", "Katz, 389 U.S. at 361.", "Id."])
  move(edit chapter, at(1), at(2))
  expect printed(chapter)[1..]
    == ["Katz, 389 U.S. at 361.", "[query: Id. at 5].", "Katz, 389 U.S. at 361."]
}
