// Small jobs on plain text, which reading, printing and the rules all share.

// What follows the last space, or else all of it.
pub fn last_word(text: Str) -> Str { text.cut_last(' ').1 else text }

// A title is the same with or without its double quotation marks.
pub fn without_marks(title: Str) -> Text {
  title.replace("“", "").replace("”", "").replace("\"", "")
}

// Spaces and periods vary from one writer to the next, so "S. Ct." is the same as "S.Ct.".
pub fn spelling_key(text: Str) -> Text { text.lower_ascii().replace(" ", "").replace(".", "") }
