// A reference to a case is to one of its opinions, wherever its note goes.
import ./chapters { indexed, printed, retyped, traced, without }

const olmstead = "Olmstead v. United States, 277 U.S. 438"
const brandeis = "(Brandeis, J., dissenting)"

const dissent_and_court: List<Text> = [
  "{olmstead}, 478 (1928) {brandeis}.",
  "Id.",
  "Id. at 479 (warning of zeal).",
  "Olmstead, 277 U.S. at 466.",
  "Id. at 464.",
]

test "a dissent stays a dissent, and the Court's opinion the Court's" {
  var chapter = traced(dissent_and_court)
  expect printed(chapter)
    == dissent_and_court[..3] + ["Id. at 466 (majority opinion).", "Id. at 464."]
  expect indexed(chapter) == ["{olmstead} (1928): 1, 2, 3, 4, 5"]
  for first in [
    "{olmstead}, 478 (1928) {brandeis}.",
    "{olmstead}, 479 (1928) {brandeis} (warning of zeal).",
    "{olmstead}, 466 (1928).",
  ] {
    chapter = without(chapter, 1)
    expect printed(chapter)[0] == first
  }
}

const opinions: List<Text> = [
  "Harlan, J., concurring",
  "Brandeis, J. dissenting",
  "Roberts, C.J., concurring in part and dissenting in part",
  "Kennedy, J., concurring in part, dissenting in part",
  "Black and Douglas, JJ., concurring in the judgment",
  "Scalia, J., joined by Thomas, J., dissenting",
  "Scalia, J., dissenting, joined by Thomas, J.",
  "Sotomayor, J., dissenting from denial of certiorari",
  "Van Devanter, J., specially concurring",
  "Justice O’Connor, dissenting",
  "dissenting opinion of Holmes, J.",
  "plurality opinion",
]

const other_parentheses: List<Text> = [
  "(Harlan, J.)",
  "(per curiam)",
  "(dissenting from that view)",
  "(noting that Justice Harlan, concurring, disagreed)",
  "(Two judges were dissenting)",
  "(“Holmes, dissenting, said so”)",
  "(discussing the plurality opinion)",
  "(emphasis added) (Harlan, J., concurring)",
]

// What an id. after this note says, once that note is gone.
fn id_after(note: Str) -> Text {
  printed(without(without(traced(["{olmstead} (1928).", note, "Id. at 9."]), 1), 1))[0]
}

test "an id. takes just the parentheses that name an opinion, after any form of reference" {
  for reference in ["{olmstead}, 5 (1928)", "Olmstead, 277 U.S. at 478", "Olmstead, supra", "Id."] {
    for opinion in opinions {
      for rest in [")", ") (same)", "; emphasis added)", ", citing id. at 3)"] {
        expect id_after("{reference} ({opinion}{rest}.").ends_with(", 9 (1928) ({opinion}).")
      }
    }

    for other in other_parentheses + ["(majority opinion)"] {
      expect (other, id_after("{reference} {other}.")) == (other, "{olmstead}, 9 (1928).")
    }
  }
}

test "only a case has opinions" {
  chapter = traced(["Al Bo, Lies 5 (1990) {brandeis}.", "Id.", "Bo, supra note 1, at 6."])
  expect printed(without(chapter, 1)) == ["Al Bo, Lies 5 (1990).", "Id. at 6."]
}

test "an edit changes the opinion of the reference that it retypes, and of no other" {
  chapter = traced(dissent_and_court)
  expect printed(retyped(chapter, 1, "{olmstead}, 478 (1928)."))[1..] == [
    "Id. {brandeis}.",
    "Id. at 479 (warning of zeal).",
    "Id. at 466 (majority opinion).",
    "Id. at 464.",
  ]
  expect printed(retyped(chapter, 4, "Id. at 466."))[3..]
    == ["Id. at 466.", "Id. at 464 (majority opinion)."]
}

test "a parenthesis that an edit leaves alone still goes when it's not needed" {
  chapter = retyped(traced(dissent_and_court), 4, "But see id. at 466 (majority opinion).")
  expect printed(chapter)[3] == "But see id. at 466 (majority opinion)."
  expect printed(without(without(without(chapter, 1), 1), 1))[0]
    == "But see {olmstead}, 466 (1928)."
}
