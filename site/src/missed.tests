// An article whose title is in quotation marks, and a sentence that only cites a comment.
import ./chapters { indexed, printed, traced, without }

const reich = "Charles A. Reich, “The New Property,” 73 Yale L.J. 733"
const terry = "Terry v. Ohio, 392 U.S. 1"
const comment = "Restatement (Second) of Torts § 652B cmt. c (Am. L. Inst. 1977)"

const both: List<Text> = [
  "{reich}, 740 (1964).",
  "Id. at 741.",
  "{terry}, 21 (1968). {comment}.",
  "Id.",
  "Reich, supra note 1, at 742.",
]

test "an article whose title is in quotation marks is read whole, and keeps them" {
  chapter = traced(both)
  expect indexed(chapter)[1] == "{reich} (1964): 1, 2, 5"
  expect printed(chapter)[..3] == both[..3] and printed(chapter)[4] == both[4]
  shorter = printed(without(chapter, 1))
  expect shorter[0] == "{reich}, 741 (1964)." and shorter[3] == both[4]
}
