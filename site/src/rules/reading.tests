import ./shelf { cited, in_doubt, katz, nothing_to_hide, robel, shelf, understanding, warren }

test "an id. carries the pinpoint forward, unless it has its own" {
  earlier = [cited(1, warren, "195"), cited(2, katz, "350"), cited(2, katz, "351")]
  expect follow(:id(""), 3, earlier, shelf) == Cite { source: katz, pin: "351" }
  expect follow(:id("361"), 3, earlier, shelf) == Cite { source: katz, pin: "361" }
}

test "an id. looks at its own note before the one above" {
  earlier = [cited(1, warren), cited(1, robel), cited(2, katz, "351")]
  expect follow(:id(""), 2, earlier, shelf) == Cite { source: katz, pin: "351" }
}

test "an id. isn't resolved after several sources, a doubt, or a note that cites nothing" {
  expect follow(:id(""), 2, [cited(1, warren), cited(1, katz)], shelf) is none
  expect follow(:id(""), 1, [cited(1, warren), cited(1, katz)], shelf) is none
  expect follow(:id(""), 2, [in_doubt(1), cited(1, katz)], shelf) is none
  expect follow(:id(""), 3, [cited(1, katz)], shelf) is none
  expect follow(:id(""), 1, [], shelf) is none
}

test "a supra's note tells two works by one author apart" {
  earlier = [cited(1, understanding), cited(2, nothing_to_hide), cited(3, katz)]
  expect follow(:supra("Solove", 2, "9"), 4, earlier, shelf)?.source == nothing_to_hide
  expect follow(:supra("Solove", 3, "9"), 4, earlier, shelf) is none
  expect follow(:supra("Solove, Understanding", none, ""), 4, earlier, shelf)?.source
    == understanding
}

test "a supra with a stale note number is followed by its name" {
  expect follow(:supra("Warren", 1, ""), 4, [cited(1, katz)], shelf) == Cite { source: warren }
  expect follow(:supra("Prosser", 1, ""), 4, [cited(1, katz)], shelf) is none
}

test "a supra with no name needs a note with one source" {
  expect follow(:supra("", 1, "5"), 4, [cited(1, katz)], shelf)?.source == katz
  expect follow(:supra("", 1, "5"), 4, [cited(1, katz), cited(1, warren)], shelf) is none
  expect follow(:supra("", 1, "5"), 4, [cited(1, katz), in_doubt(1)], shelf) is none
}

test "a short case citation is followed by its volume and its name" {
  expect follow(:reporter("Robel", "389 U. S.", "264"), 1, [], shelf)?.source == robel
  expect follow(:reporter("", "389 U.S.", "264"), 1, [], shelf) is none
  expect follow(:reporter("Katz", "388 U.S.", "351"), 1, [], shelf) is none
  expect follow(:reporter("Terry", "389 U.S.", "351"), 1, [], shelf) is none
}

expect not shelf[warren].answers_to("Katz")
