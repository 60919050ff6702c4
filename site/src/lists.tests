// An id. after a list of sources, some of which the page can't read.
import ./chapters { indexed, printed, traced }

const terry = "Terry v. Ohio, 392 U.S. 1, 21 (1968)"
const blackstone = "4 William Blackstone, Commentaries *223"

test "an id. after a source that the page can't read is queried, and none is written there" {
  notes: List<Text> = [
    "{terry}; {blackstone}.",
    "Id. at *224.",
    "Mapp v. Ohio, 367 U.S. 643 (1961). See also U.N. Charter art. 2, ¶ 4.",
    "Mapp, 367 U.S. at 655.",
    "Gideon v. Wainwright, 372 U.S. 335 (1963) (“It is fair; it is due.”). Nobody doubts it.",
    "Id. at 344.",
  ]
  chapter = traced(notes)
  expect printed(chapter) == notes[..1] + ["[query: Id. at *224]."] + notes[2..]
  expect indexed(chapter) == [
    "Gideon v. Wainwright, 372 U.S. 335 (1963): 5, 6",
    "Mapp v. Ohio, 367 U.S. 643 (1961): 3, 4",
    "Terry v. Ohio, 392 U.S. 1 (1968): 1",
  ]
}
