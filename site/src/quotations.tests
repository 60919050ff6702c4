// What's in double quotation marks is the quoted writer's, citations and all.
import ./chapters { indexed, offered, printed, traced, unread_words, without }
import ./print/edition { typeset }
import ./rules/house { HouseRules }

const katz = "Katz v. United States, 389 U.S. 347"
const terry = "Terry v. Ohio, 392 U.S. 1"

const quoting: List<Text> = [
  "{katz}, 351 (1967).",
  "{terry}, 9 (1968) (“We held so in {katz}, 351 (1967), last Term.”).",
  `Terry, 392 U.S. at 11 ("That is settled. Id. at 353.").`,
  "Katz, 389 U.S. at 352.",
  "“The Amendment protects people.” Id. at 351.",
]

test "a citation in a quotation is listed as unread, and isn't repaired or indexed" {
  chapter = traced(quoting)
  expect printed(chapter) == quoting and offered(chapter) == []
  expect not typeset(chapter, HouseRules {}).citations().any(it => it.is_rewritten())
  expect unread_words(chapter) == ["{katz}, 351 (1967)", "Id. at 353"]
  expect indexed(chapter) == ["{katz} (1967): 1, 4, 5", "{terry} (1968): 2, 3"]
  expect printed(without(chapter, 1))[..3] == quoting[1..3] + ["{katz}, 352 (1967)."]
}
