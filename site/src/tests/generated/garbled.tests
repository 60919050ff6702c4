// Notes that are thrown together from the parts of citations.
import ../../parse/marks { tidy }
import ../helpers/chapters { indexed, pick, printed, traced }

const openings: List<Text> = ["", "See ", "(", "“É ", "[query: ", "In ", "2 ", "Smith and ", "—"]

const names: List<Text> = [
  "", "Al Bo", "Bo", "Katz v. Ohio", "v.", "In re", "Co.", "Inc.", "Jr.", "Note", "&", "Éa",
  "Brief", "U.S.", "Act", "Id.", "Code", "“É,”", "\"Lies,\"", "‘É?’", "“", "\"", "https://a.b/É",
]

const joints: List<Text> = [" ", ", ", " et al., ", " & ", ", in ", " at 5, ", "; ", ") "]

const endings: List<Text> = [
  "(1990)", "(May 1990)", "5 Yale L.J. 7 (1990)", "1 U.S. 2", "1 U.S. at 5", "§ 5", "Const. art. I",
  "supra note 1", "op. cit.", "http://a", "[http://a.b/c]", "(No. 1)", "]", "”",
  "aff'd, 1 U.S. 2", "R. 5(a)", "§ 5, 7 Stat. 9", "§ 5, 7 Stat. at 9", "see note 1",
  "(É, dissenting",
]

fn expect_readable(note: Str) {
  chapter = traced([note, "Id. at 5."])
  expect printed(chapter).size == 2 and indexed(chapter).size <= chapter.sources.size

  // Every word of the note is in a reference, or in the prose around one.
  first = chapter.passages()[0].note else panic("it has a note")
  kept = first.references.map(it => it.lead + it.written).join("") + first.ending
  expect kept.replace(".", "") == tidy(note).replace(".", "")
}

test "any name can stand where an author or a party would" {
  for name in names {
    for joint in joints {
      for ending in endings { expect_readable("See {name}{joint}Lies, {ending}.") }
    }
  }
}

data Drawn { opening: u8, first: u8, joint: u8, second: u8, last_joint: u8, ending: u8 }

test "any note can be traced, printed and indexed" (drawn: List<Drawn>) {
  clauses = drawn.first_items(4).map(it => {
    heading = pick(names, it.first) + pick(joints, it.joint) + pick(names, it.second)
    pick(openings, it.opening) + heading + pick(joints, it.last_joint) + pick(endings, it.ending)
  })

  expect_readable("{clauses.join(" ")} So.")
}
