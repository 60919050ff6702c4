import ../chapters { indexed, traced }

test "two editions are two sources, whatever their dates begin with" {
  for opening in ["", "2d ed. ", "Oct. ", "Nov. ", "Nov. 5, ", "Norton ", "No. 5, "] {
    editions = [1990, 1999].map(year => "Al Bo, Jobs Report ({opening}{year})")
    expect indexed(traced(editions.map(it => "{it}."))) == ["{editions[0]}: 1", "{editions[1]}: 2"]
  }
}

const brief = "Brief for Petitioner, Riley v. California, 573 U.S. 373 (2014)"

// Ways to cite that brief which leave out its docket.
const undocketed: List<Text> = [
  brief,
  "{brief} [hereinafter Riley Brief]",
  "{brief} [https://perma.cc/A-1]",
  "{brief}, https://example.org/a",
]

test "a citation with no docket doesn't make one source of two briefs" {
  (first, second) = ("{brief} (No. 13-132).", "{brief} (No. 13-212).")
  for bare in undocketed {
    for notes in [["{bare}.", first, second], [first, "{bare}.", second]] {
      chapter = traced(notes)
      expect chapter.references().filter_map(it => it.cite()?.source) == [0, 0, 1]
      expect indexed(chapter)[0].starts_with("{brief} (No. 13-132)")
    }
  }
}

test "a correction that leaves out a brief's docket doesn't remove it" {
  for bare in undocketed {
    var sources = traced(["{brief} (No. 13-132)."]).sources
    _ = correct(edit sources, traced(["{bare}."]).sources[0])
    _ = correct(edit sources, traced(["{brief} (No. 13-212)."]).sources[0])
    expect sources.map(source => Text(docket(source) else "")) == [" (No. 13-132)", " (No. 13-212)"]
  }
}
