// "In Katz, the Court said so" needs its name.
import ./chapters { printed, traced }

const katz = "Katz v. United States, 389 U.S. 347"

const said_so: List<Text> = [
  "{katz}, 351 (1967).",
  "In {katz}, 352 (1967), the Court said so.",
  "See Katz, 389 U.S. at 354.",
]

test "a sentence that opens with In keeps its case's name" {
  expect printed(traced(said_so))[1..]
    == ["In Katz, 389 U.S. at 352, the Court said so.", "See id. at 354."]
}
