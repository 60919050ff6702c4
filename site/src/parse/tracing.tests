import ../rules/queries { answer }
import ../tests/helpers/chapters { traced_on_one_page }
import ./manuscript { read_manuscript }

const katz = "Katz v. United States, 389 U.S. 347, 351 (1967)"
const westin = "Alan F. Westin, Privacy and Freedom 7 (1967)"

fn meanings(chapter: Chapter) -> List<Text> {
  chapter.references().map(reference => match reference.target {
    :source(cite, _) => name_of(chapter, cite)
    :notes(ids) => "notes {ids.map(id => "{chapter.note_numbers()[id]}").join(",")}"
    :unread => "unread"
    :query(query) => {
      "{query.doubt.name}? {query.choices.map(cite => name_of(chapter, cite)).join(" or ")}"
    }
  })
}

fn name_of(chapter: Chapter, cite: Cite) -> Text {
  source = chapter.sources[cite.source]
  "{if source.is_legislation() { source.start } else { source.short_name }}/{cite.pin}"
}

test "shorthand is traced, and pinpoints are carried forward" {
  chapter = traced_on_one_page([
    "{westin}.",
    "Id.",
    "{katz}; id. at 361.",
    "Id.",
    "Westin, supra note 1, at 9.",
  ])
  expect meanings(chapter)
    == ["Westin/7", "Westin/7", "Katz/351", "Katz/361", "Katz/361", "Westin/9"]
  expect chapter.references().count(reference => reference.target is :source(_, :carried)) == 2
}

test "one source is one entry, however it's spelled, and keeps its fullest wording" {
  chapter = traced_on_one_page(["389 U. S. 347 (1967).", "{katz}.", "Katz, 389 U.S. 347."])
  expect chapter.sources.map(source => source.title) == ["Katz v. United States"]
}

test "two editions of a book are two sources" {
  expect traced_on_one_page([
    "Al Bo, Torts 5 (1990).",
    "Al Bo, Torts 5 (2d ed. 1999).",
  ]).sources.size == 2
}

test "a short form that comes before its full citation is still traced" {
  expect meanings(traced_on_one_page(["Katz, 389 U.S. at 361.", "{katz}."]))
    == ["Katz/361", "Katz/351"]
}

test "an id. to another section of a code is another authority" {
  expect meanings(traced_on_one_page([
    "18 U.S.C. § 2703(d).",
    "Id. § 2703(a).",
    "Id. § 2701.",
    "Id.",
  ])) == ["§ 2703/§ 2703(d)", "§ 2703/§ 2703(a)", "§ 2701/§ 2701", "§ 2701/§ 2701"]
  expect meanings(traced_on_one_page(["U.S. Const. amend. XIV, § 1.", "Id. § 5.", "Id. art. I."]))
    == ["amend. XIV/amend. XIV, § 1", "amend. XIV/amend. XIV, § 5", "art. I/art. I"]
}

test "an id. after several sources is queried, and one answer settles those that follow it" {
  var chapter =
    traced_on_one_page(["{westin}; {katz}.", "Id.", "Id. at 9.", "Id.", "Prose.", "Id."])
  several = "several_sources? Katz/351 or Westin/7"
  expect meanings(chapter)[2..] == [several, several, several, "nothing_before? Katz/351"]

  :query(query) = chapter.references()[2].target else panic("it should be a query")
  answer(edit chapter, query.question, query.choices[1])
  expect meanings(chapter)[2..] == ["Westin/7", "Westin/9", "Westin/9", "nothing_before? Katz/351"]
}

test "a name that fits no source, or two, is queried" {
  chapter = traced_on_one_page([
    "Al Bo, Spies 1 (1990); Al Bo, Torts 2 (1991).",
    "Bo, supra note 1.",
    "Do, supra note 1.",
  ])
  expect meanings(chapter)[2..] == ["ambiguous_name? Bo/ or Bo/", "unknown_name? Bo/ or Bo/"]
}

test "an id. follows the note numbered before it, even if its call was moved by hand" {
  text = "A.[1] C.[3] B.[2]\n1. {westin}.\n2. {katz}.\n3. Id. at 5. See supra note 2."
  expect meanings(trace(read_manuscript(text))) == ["Westin/7", "Katz/5", "notes 3", "Katz/351"]
}

test "an id. after a missing note is queried" {
  expect meanings(trace(read_manuscript("1. {katz}.\n3. Id.")))[1] == "nothing_before? Katz/351"
}
