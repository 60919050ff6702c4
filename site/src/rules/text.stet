// Small jobs on plain text, which reading, printing and the rules all share.

// What follows the last space, or else all of it.
pub fn last_word(text: Str) -> Str { text.cut_last(' ').1 else text }

// A title is the same with or without its double quotation marks.
pub fn without_marks(title: Str) -> Text {
  title.replace("“", "").replace("”", "").replace("\"", "")
}

// Spaces and periods vary from one writer to the next, so "S. Ct." is the same as "S.Ct.".
pub fn spelling_key(text: Str) -> Text { text.lower_ascii().replace(" ", "").replace(".", "") }

// How many bytes in a row two texts share, on either side of a point in each.
pub fn shared_around(a: Str, at_a: Int, b: Str, at_b: Int) -> Int {
  var before = 0, after = 0
  while before < min(at_a, at_b) and a[at_a - before - 1] == b[at_b - before - 1] { before += 1 }
  while at_a + after < a.size and a.get(at_a + after) == b.get(at_b + after) { after += 1 }
  before + after
}
