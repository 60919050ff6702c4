// The words of a note as the editor picks among them.
import ../parse/layout { Layout, lay_out }
import ../parse/opinions { opinion_named }
import ../parse/shorthand { size_before }
import ../parse/span { Span }
import ../parse/words
import ../print/edition { SetNote }
import ../print/wording { in_full, plain }
import ../rules/chapter { Note }
import ../rules/source { Source }
import ../rules/text { last_word }

// The note as it prints, except that what the author gave in full is in full. So whatever could be
// marked before a move can be marked after it. `in_full` has the ids of the references that are.
pub data Sheet { note: Int, layout: Layout, in_full: List<Int> }

pub fn Sheet.of(note: Note, set: SetNote, sources: [Source]) -> Sheet {
  ids = set.citations
    .filter(
      it => it.sense is :source(_, origin, choice)
        and (origin == :in_full or choice.form is :full(_))
    )
    .map(it => it.id)
  layout = lay_out(note, i => {
    reference = note.references[i]
    citation = set.citations.first_where(it => it.id == reference.id) else return reference.written
    if citation.cite() is some(cite) and ids.has(citation.id) {
      return plain(in_full(sources[cite.source], cite.pin))
    }

    shorthand = citation.own_words()
    if note.prose_after(i).starts_with(".") { shorthand.trim_suffix(".") } else { shorthand }
  })

  Sheet { note: note.id, layout, in_full: ids }
}

// The words that can be picked, which are parted by spaces and long dashes.
pub fn words_in(text: Str, within: Span) -> List<Span> {
  var all = List<Span>(), from = within.from
  for word in within.of(text).split(' ') {
    for part in word.split_text("—") {
      if not part.is_empty() { all.push(Span { from, to: from + part.size }) }
      from += part.size + "—".size
    }

    from += 1 - "—".size
  }

  all
}

const brackets: List<(Text, Text)> = [("(", ")"), ("[", "]"), ("“", "”")]

// Picked words without the punctuation that's their sentence's, and not their own.
pub fn trimmed(text: Str, picked: Span) -> Span {
  var span = picked
  loop {
    (was, own) = (span, span.of(text))
    span.from += own.size - own.trim_start_chars(ascii_set(" ,;:")).size
    if span == was {
      span.to -= own.size - own.trim_end_chars(ascii_set(" ,;:")).size
    }

    if span == was and ends_with_full_stop(text, span) { span.to -= 1 }
    for (opening, closing) in brackets {
      excess = own.count(opening) - own.count(closing)
      if span == was and excess > 0 and own.starts_with(opening) { span.from += opening.size }
      if span == was and excess < 0 and own.ends_with(closing) { span.to -= closing.size }
    }

    if span == was { return span }
  }
}

// An abbreviation keeps its period, even at the end of a sentence.
fn ends_with_full_stop(text: Str, span: Span) -> Bool {
  own = span.of(text)
  stem = own.strip_suffix(".") else return false
  if stem.bytes.last() is some('0'..='9' | ')' | ']') { return true }
  size_before(text[span.to..], text) < span.to and words.ends_sentence(last_word(own))
}

// Where the first parenthesis in this stretch that names an opinion begins, or else its end. That
// belongs to one reference, and would mislead in the full form of every other.
pub fn opinion_start(text: Str, within: Span) -> Int {
  for at in within.from..within.to {
    if text[at] == ' ' and opinion_named("{text[at..].cut(')').0})") is not none { return at }
  }

  within.to
}
