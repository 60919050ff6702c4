// Rewording a reference leaves the sentence around it as the author had it.
import ./chapters { printed, traced, without }

test "a sentence that ends with op. cit. keeps its period" {
  chapter = traced(["Al Bo, Lies (1990).", "Bo, op. cit. The rest is prose."])
  expect printed(without(chapter, 1)) == ["Al Bo, Lies (1990). The rest is prose."]
}

test "an id. that opens a sentence in parentheses keeps its capital" {
  expect printed(traced(["Al Bo, Lies (1990).", "(Id. at 5.)"]))[1] == "(Id. at 5.)"
}
