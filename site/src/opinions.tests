// A reference to a case is to one of its opinions, wherever its note goes.
import ./chapters { indexed, printed, traced, without }

const olmstead = "Olmstead v. United States, 277 U.S. 438"
const brandeis = "(Brandeis, J., dissenting)"

const dissent_and_court: List<Text> = [
  "{olmstead}, 478 (1928) {brandeis}.",
  "Id.",
  "Id. at 479 (warning of zeal).",
  "Olmstead, 277 U.S. at 466.",
  "Id. at 464.",
]

test "a dissent stays a dissent, and the Court's opinion the Court's" {
  var chapter = traced(dissent_and_court)
  expect printed(chapter)
    == dissent_and_court[..3] + ["Id. at 466 (majority opinion).", "Id. at 464."]
  expect indexed(chapter) == ["{olmstead} (1928): 1, 2, 3, 4, 5"]
  for first in [
    "{olmstead}, 478 (1928) {brandeis}.",
    "{olmstead}, 479 (1928) {brandeis} (warning of zeal).",
    "{olmstead}, 466 (1928).",
  ] {
    chapter = without(chapter, 1)
    expect printed(chapter)[0] == first
  }
}
