// "In Katz, the Court said so" needs its name.
import ../../rules/house { HouseRules }
import ../helpers/chapters { kept, let_go, printed, retyped, traced }

const katz = "Katz v. United States, 389 U.S. 347"

const said_so: List<Text> = [
  "{katz}, 351 (1967).",
  "In {katz}, 352 (1967), the Court said so.",
  "See Katz, 389 U.S. at 354.",
]

test "a sentence that opens with In keeps its case's name" {
  expect printed(traced(said_so))[1..]
    == ["In Katz, 389 U.S. at 352, the Court said so.", "See id. at 354."]
}

const sources: List<Text> = [
  "{katz}, 351 (1967)",
  "Al Bo, Lies 5 (1990)",
  "18 U.S.C. § 2703(d) (2018)",
  "12 F.3d 45, 50 (2d Cir. 1993)",
]

const openings: List<Text> = [
  "In ",
  "It is so. In ",
  "It is so in the U.S. In ",
  "It is “so.” In ",
  "Is it so? (In ",
]

test "after that In, any source has the form that it would if id. weren't allowed" (
  rules: HouseRules,
) {
  set_time_limit(120s)
  for source in sources {
    for opening in openings {
      for written in [copy source, "id."] {
        chapter = traced(["{source}.", "{opening}{written}, it is said."])
        expect printed(chapter, rules)
          == printed(chapter, HouseRules { ..rules, id_use: :not_at_all })
      }
    }
  }
}

test "an id. is still written after any other in" {
  for opening in ["It is so in ", "In a word, see ", "See Opt In ", "In short: "] {
    chapter = traced(["{katz} (1967).", "{opening}id. at 352."])
    expect printed(chapter)[1] == "{opening}id. at 352."
  }
}

test "the editor can keep the author's id. there" {
  notes: List<Text> = [said_so[0], "In id. at 352, the Court said so."]
  chapter = kept(traced(notes), 2)
  expect printed(chapter) == notes
  expect printed(retyped(chapter, 2, "It is so. {notes[1]}"))[1] == "It is so. {notes[1]}"
  expect printed(let_go(chapter, 2))[1] == "In Katz, 389 U.S. at 352, the Court said so."
}
