// A bare "note 2" could be another work's. It's the chapter's if the words before it point there.
import ../rules/text { last_word }
import ./words

// A signal doesn't say which way the reader should look.
pub type Pointer = signal | supra | infra

// What points to a bare "note" after `before`: a signal, or what "and" joins it to.
pub fn pointer_before(before: Str) -> Pointer? {
  if ends_with_signal(before) { return :signal }
  joined = try (before.strip_suffix(" and ") else before.strip_suffix(" & "))
  var rest = joined, next = ""
  loop {
    (earlier, word) = cut_last_word(rest)
    if is_unit(next) and Pointer.from_name(word.lower_ascii()) is some(pointer) {
      return if pointer == :signal or ends_with_name(earlier) { none } else { pointer }
    }

    if not is_unit(word) and not is_in_list(word, next) { return none }
    if word is "note" | "notes" | "Note" | "Notes" and ends_with_signal(earlier) { return :signal }
    (rest, next) = (earlier.trim_end(), Text(word))
  }
}

// The text before the last word, and that word without any bracket or quotation that it opens.
fn cut_last_word(text: Str) -> (Str, Str) {
  word = last_word(text).trim_start_chars(ascii_set("([\"")).trim_prefix("“")
  (text[..text.size - word.size], word)
}

// After an id. the note is its source's, and "also" by itself is only prose.
fn ends_with_signal(before: Str) -> Bool {
  (earlier, word) = cut_last_word(before.strip_suffix(" ") else return false)
  if word is "also" | "also," | "generally" | "query:" {
    return ends_with_signal(earlier.trim_suffix("["))
  }

  words.is_signal(word) and not word.lower_ascii().ends_with("id.")
}

// As in "Bo, supra note 1", which is the shorthand for a source.
fn ends_with_name(before: Str) -> Bool {
  (_, word) = cut_last_word(before.strip_suffix(", ") else return false)
  (word.get(0) is not some('a'..='z') or word == "al.") and not words.is_signal("{word},")
}

fn is_unit(word: Str) -> Bool {
  lower = word.lower_ascii()
  lower.trim_suffix("s") is "part" | "pt." | "section" | "note" | "footnote" | "text"
    or ["§", "n.", "nn."].any(unit => word.starts_with(unit))
}

// Whether a word is a number such as "3–5," or "II.A", or goes between such numbers and their
// units.
fn is_in_list(word: Str, next: Str) -> Bool {
  label = word.cut_in(ascii_set(".(")).0
  is_label = label.get(0) is some('0'..='9')
    or (words.is_capitalized(label) and label == label.upper_ascii())
  (is_label and not word.ends_with(";"))
    or word is "and" | "&" | "through" | "to" | "above" | "below"
    or (word is "accompanying" | "at" and is_unit(next))
}
