import ../tests/helpers/chapters { answered, indexed, printed, retyped, traced }

test "two editions are two sources, whatever their dates begin with" {
  for opening in ["", "2d ed. ", "Oct. ", "Nov. ", "Nov. 5, ", "Norton ", "No. 5, "] {
    editions = [1990, 1999].map(year => "Al Bo, Jobs Report ({opening}{year})")
    expect indexed(traced(editions.map(it => "{it}."))) == ["{editions[0]}: 1", "{editions[1]}: 2"]
  }
}

const brief = "Brief for Petitioner, Riley v. California, 573 U.S. 373 (2014)"

// Ways to cite that brief which leave out its docket.
const undocketed: List<Text> = [
  brief,
  "{brief} [hereinafter Riley Brief]",
  "{brief} [https://perma.cc/A-1]",
  "{brief}, https://example.org/a",
]

test "a citation with no docket doesn't make one source of two briefs" {
  (first, second) = ("{brief} (No. 13-132).", "{brief} (No. 13-212).")
  for bare in undocketed {
    for notes in [["{bare}.", first, second], [first, "{bare}.", second]] {
      chapter = answered(traced(notes), 0)
      expect chapter.references().filter_map(it => it.cite()?.source) == [0, 0, 1]
      expect indexed(chapter)[0].starts_with("{brief} (No. 13-132)")
    }
  }
}

test "a correction that leaves out a brief's docket doesn't remove it" {
  for bare in undocketed {
    var sources = traced(["{brief} (No. 13-132)."]).sources
    _ = enter_typed(edit sources, traced(["{bare}."]).sources[0])
    _ = enter_typed(edit sources, traced(["{brief} (No. 13-212)."]).sources[0])
    expect sources.map(source => Text(docket(source) else "")) == [" (No. 13-132)", " (No. 13-212)"]
  }
}

const smith = "Smith v. United States, 500 U.S. 901 (1991)"
const jones = "Jones v. United States, 500 U.S. 901 (1991)"

test "two cases that begin on one page are two sources" {
  chapter = traced(["{smith}.", "{jones}.", "{smith}; {jones}.", "Id."])
  expect printed(chapter)
    == ["{smith}.", "{jones}.", "Smith, 500 U.S. 901; Jones, 500 U.S. 901.", "[query: Id.]."]
  expect indexed(chapter) == ["{jones}: 2, 3", "{smith}: 1, 3"]
}

test "typing the second of them doesn't rename the first" {
  chapter = traced(["{smith}.", "Aside."])
  expect indexed(retyped(chapter, 2, "{jones}.")) == ["{jones}: 2", "{smith}: 1"]
  expect indexed(retyped(chapter, 1, "{jones}; {smith}.")) == ["{jones}: 1", "{smith}: 1"]
}

test "a section as it stood in two years is two sources" {
  note = "Compare 18 U.S.C. § 2703 (1994), with 18 U.S.C. § 2703 (2018)."
  expect printed(traced([note, "Id."])) == [note, "[query: Id.]."]
}

test "a name that's typed over a case's own corrects it in every note" {
  chapter = traced(["{smith}.", "Aside.", "Smith, 500 U.S. at 902."])
  expect printed(retyped(chapter, 1, "{jones}."))[2] == "Jones, 500 U.S. at 902."

  // One that leaves parts out is no correction.
  expect indexed(retyped(chapter, 1, "Smith II, 500 U.S. 901.")).has("{smith}: 3")
}
