// Which citations are of one source. The answers are by hand, and don't go by the page's rule.
import ../helpers/chapters { answered, pick, printed, traced }

// Each row is one authority, in the ways that it's cited. Neighbors are easily confused.
const authorities: List<List<Text>> = [
  ["Smith v. United States, 500 U.S. 901 (1991)", "Smith v. U.S., 500 U. S. 901 (1991)"],
  ["Smithson v. United States, 500 U.S. 901 (1991)", "Smithson, 500 U.S. 901"],
  ["United States v. Smith, 500 U.S. 901 (1991)", "UNITED STATES V. SMITH, 500 U.S. 901 (1991)"],
  ["Smith v. Ohio, 500 U.S. 901 (1991)"],
  [
    "Bell Atl. Corp. v. FCC, 500 U.S. 901 (1991)",
    "Bell Atlantic Corporation v. Federal Communications Commission, 500 U.S. 901 (1991)",
    "Bell Atl. v. F.C.C., 500 U.S. 901 (1991)",
  ],
  ["Acme Corp. v. FCC, 500 U.S. 901 (1991)"],
  ["Cooper v. FCC, 500 U.S. 901 (1991)"],
  ["United States v. S. Pac. Co., 500 U.S. 901 (1991)"],
  [
    "Brown v. Board of Education, 347 U.S. 483 (1954)",
    "Brown v. Board of Ed. of Topeka, 347 U.S. 483 (1954)",
  ],
  ["Brief for Petitioner, Smith v. Ohio, 500 U.S. 901 (1991)"],
  ["Brief for Petitioner, Acme Corp. v. FCC, 500 U.S. 901 (1991)"],
  ["Orin S. Kerr, A Reply, 5 Yale L.J. 7 (1990)", "Kerr, A Reply, 5 Yale L.J. 7 (1990)"],
  ["Al Bo, A Reply, 5 Yale L.J. 7 (1990)"],
  ["Notice of Hearing, 46 Fed. Reg. 500 (1981)"],
  ["Notice of Meeting, 46 Fed. Reg. 500 (1981)"],
  ["18 U.S.C. § 2703 (1994)", "Stored Communications Act, 18 U.S.C. § 2703 (1994)"],
  ["18 U.S.C. § 2703 (2018)", "18 U.S.C. § 2703(d) (2018) [https://perma.cc/A-1]"],
  ["Al Bo, Torts (1990)", "Al Bo, Torts 5 (1990)"],
  ["Al Bo, Torts (2d ed. 1999)"],
]

fn expect_told_apart(cited: [(Int, Text)]) {
  chapter = traced(cited.map(it => "{it.1}."))
  sources = chapter.references().filter_map(it => it.cite()?.source)
  expect sources.size == cited.size
  for i, first in cited {
    for j, second in cited {
      expect (first, second, sources[i] == sources[j]) == (first, second, first.0 == second.0)
    }
  }
}

test "any two citations have one source just if they're of one authority" {
  for i, row in authorities {
    for j, other in authorities {
      for first in row {
        for second in other { expect_told_apart([(i, first), (j, second)]) }
      }
    }
  }
}

test "so do any number of them, in any order" (drawn: List<(u8, u8)>) {
  cited = drawn.first_items(12).map(((row, wording)) => {
    (Int(row) % authorities.size, pick(pick(authorities, row), wording))
  })

  if not cited.is_empty() { expect_told_apart(cited) }
}

test "a citation with no date doesn't make one source of a code's two editions" {
  (first, second) = ("18 U.S.C. § 2703 (1994).", "18 U.S.C. § 2703 (2018).")
  for bare in ["18 U.S.C. § 2703.", "Stored Communications Act, 18 U.S.C. § 2703."] {
    for notes in [[Text(bare), first, second], [first, Text(bare), second]] {
      chapter = answered(traced(notes), 0)
      expect chapter.references().filter_map(it => it.cite()?.source) == [0, 0, 1]
      expect printed(chapter)[0].ends_with(first) and printed(chapter)[2] == second
    }
  }
}
