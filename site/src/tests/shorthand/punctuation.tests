// Rewording a reference leaves the sentence around it as the author had it.
import ../helpers/chapters { printed, traced, without }

test "a sentence that ends with op. cit. keeps its period" {
  chapter = traced(["Al Bo, Lies (1990).", "Bo, op. cit. The rest is prose."])
  expect printed(without(chapter, 1)) == ["Al Bo, Lies (1990). The rest is prose."]
}

test "an id. that opens a sentence in parentheses keeps its capital" {
  expect printed(traced(["Al Bo, Lies (1990).", "(Id. at 5.)"]))[1] == "(Id. at 5.)"
}

const new_sentences: List<Text> = [
  "", " So it is.", " “So.”", " \"So.\"", " ‘So.’", " [T]he end.", " 42 states agree.", " Él dijo.",
]

const same_sentence: List<Text> = [
  " (same).", ", as amended.", "; so there.", " and so on.", " [sic].", " & passim.",
]

test "shorthand's period stays just where it ends a sentence" {
  for shorthand in ["id.", "ibid.", "Bo, op. cit."] {
    for rest in new_sentences + same_sentence {
      chapter = traced(["Al Bo, Lies (1990).", "See {shorthand}{rest}"])
      period = if new_sentences.has(rest) { "." } else { "" }
      expect printed(without(chapter, 1)) == ["See Al Bo, Lies (1990){period}{rest}"]
      expect printed(chapter)[1] == "See id.{rest}"
    }
  }
}

test "an id. has a capital just where it opens a sentence" {
  for note in [
    "Id. at 5.",
    "[Id. at 5.]",
    "It is so. Id. at 5.",
    "It is so. (Id. at 5.)",
    "It is so (id. at 5).",
    "It is so. (See id. at 5.)",
    "It is so, id. at 5.",
  ] {
    expect printed(traced(["Al Bo, Lies (1990).", note]))[1] == note
  }
}
