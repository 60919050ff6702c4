// Finds the words in a note that count as a source, though we can't read them. It goes by where
// they stand: a semicolon joins them to a citation, or they follow a signal that opens a sentence,
// or they're a whole sentence of names and numbers.
import ./quotations { quotations_in }
import ./span { Span }
import ./words

// `cited` has the note's citations, in order. What's returned is in order too, and overlaps none.
// The later `histories` of cases count for no more than a parenthesis does. The `quoted` citations
// are unread themselves, alone or with the words around them.
pub fn unread_sources(
  text: Str,
  cited: [Span],
  histories: [Span],
  quoted: [Span] = [],
) -> List<Span> {
  (outline, citations) = (outline_of(text, cited, histories), cited + quoted)
  var found = List<Span>()
  for sentence in sentences(outline) {
    is_signaled =
      opens_with_signal(outline[sentence.from..]) or is_names_and_numbers(sentence.of(outline))
    for clause in split(outline, sentence, ';') {
      is_joined = citations.any(it => sentence.has(it.from) and not clause.has(it.from))
      if not is_signaled and not is_joined { continue }
      for gap in split(outline, clause, in_citation) {
        // The prose that opens a sentence, as "The Court in" does, isn't joined to anything.
        if gap.from == sentence.from and gap != clause and not is_signaled { continue }
        span = source_in(outline, gap, clause) else continue
        if up_to_citation(text, span, cited) is some(clipped) { found.push(clipped) }
      }
    }
  }

  (found + quoted.filter(span => not found.any(it => it.overlaps(span)))).sorted_by(it => it.from)
}

// The parts of `whole` between separators, leaving out those that are empty.
fn split(text: Str, whole: Span, separator: Ascii) -> List<Span> {
  var parts = List<Span>(), from = whole.from
  for part in whole.of(text).split(separator) {
    if not part.is_empty() { parts.push(Span { from, to: from + part.size }) }
    from += part.size + 1
  }

  parts
}

// An outline is a note with its citations, quotations and brackets blotted out by these bytes,
// so that their punctuation doesn't count.
const in_citation: Ascii = 1
const in_aside: Ascii = 2

fn outline_of(text: Str, cited: [Span], histories: [Span]) -> Text {
  var bytes = text.bytes.list()
  for span in cited { bytes[span.from..span.to].fill(in_citation) }
  for span in histories { bytes[span.from..span.to].fill(in_aside) }
  for it in quotations_in(text) {
    if not cited.any(span => span.holds(it.whole)) {
      blot_quotation(edit bytes, it.whole, it.inside.to)
    }
  }

  for (opening, closing) in [("‘", "’"), ("'", "'")] {
    for span in enclosed(bytes, opening, closing) {
      blot_quotation(edit bytes, span, span.to - closing.size)
    }
  }

  for span in enclosed(bytes, "(", ")") + enclosed(bytes, "[", "]") {
    // "(See also …)" is a sentence of its own.
    is_sentence = bytes[span.from + 1] is 'A'..='Z' and opens_with_signal(text[span.from..])
    if not is_sentence { bytes[span.from..span.to].fill(in_aside) }
  }

  bytes.utf8() else panic("only whole characters are blotted out")
}

// A sentence's period goes inside the quotation that ends it, just before the `closing` mark.
fn blot_quotation(edit bytes: List<u8>, span: Span, closing: Int) {
  last = bytes[closing - 1]
  bytes[span.from..span.to].fill(in_aside)
  if last is '.' | '?' | '!' { bytes[span.to - 1] = last }
}

// Each pair of these marks, with inner ones first. A mark that's never closed encloses nothing.
fn enclosed(bytes: [u8], opening: Str, closing: Str) -> List<Span> {
  first = bytes.find_bytes(opening) else return []
  var pairs = List<Span>(), open = List<Int>()
  is_bracket = opening is "(" | "["
  for at in first..bytes.size {
    // A quotation mark that has a letter on its outer side is an apostrophe.
    to = at + closing.size
    closes = bytes[at..].starts_with(closing) and (is_bracket or not is_letter(bytes.get(to)))
    if closes and open.pop() is some(from) {
      pairs.push(Span { from, to })
    } else if bytes[at..].starts_with(opening) {
      if is_bracket or at == 0 or bytes[at - 1] is ' ' | '(' { open.push(at) }
    }
  }

  pairs
}

fn is_letter(byte: u8?) -> Bool { byte is some('a'..='z' | 'A'..='Z') }

fn sentences(outline: Str) -> List<Span> {
  var all = List<Span>(), previous = "", is_lettered = false
  for word in split(outline, Span { from: 0, to: outline.size }, ' ') {
    // A comment's letter is no initial, so its period ends the sentence.
    ends_in_letter = is_lettered and previous.ends_with(".") and not is_comment_label(previous)
    if edit all.last() is some(last)
        and not ends_in_letter
        and not starts_sentence(previous, outline[word.from..]) {
      last.to = word.to
    } else {
      all.push(word)
    }

    previous = word.of(outline)
    is_lettered = is_of_comment(previous, follows_comment: is_lettered and not ends_in_letter)
  }

  all
}

// Words that we can't read have abbreviations that we don't know, so a period isn't enough.
fn starts_sentence(previous: Str, rest: Str) -> Bool {
  if previous.ends_with(";") { return false }
  is_lower = rest.get(0) is some('a'..='z')
  if opens_with_signal(rest) and not is_lower { return not is_letter(previous.bytes.last()) }
  is_subdivision =
    previous is "amend." | "app." | "art." | "fig." | "illus." | "para." | "sec." | "vol."
  words.ends_sentence(previous) and not is_subdivision and (opens_with_signal(rest) or not is_lower)
}

fn opens_with_signal(sentence: Str) -> Bool {
  words.is_signal(sentence.trim_prefix("(").trim_prefix("But ").cut(' ').0)
}

// Prose has a verb, which would have no capital and wouldn't be the unit of a number.
fn is_names_and_numbers(sentence: Str) -> Bool {
  parts = sentence.words().list()
  var is_lettered = false
  for i, word in parts {
    is_unit = parts.get(i + 1) is some(next) and next[0].is_digit()
    is_lettered = is_of_comment(word, follows_comment: is_lettered)
    if not words.fits_title(word) and not is_unit and not is_lettered { return false }
  }

  not sentence.has(in_citation) and parts.count(is_name) >= 2
}

// Whether a word is in a pinpoint such as "cmts. b & c, reporter's note", which has no numbers.
fn is_of_comment(word: Str, follows_comment: Bool) -> Bool {
  if is_comment_label(word) { return true }
  bare = word.trim_end_chars(ascii_set(".,;")).replace("’", "'")
  is_note = bare is "&" | "and" | "reporter's" | "reporters'" | "note" | "notes"
  follows_comment and (is_note or bare.replace("–", "-").split_text("-").all(is_comment_letter))
}

fn is_comment_label(word: Str) -> Bool {
  word.lower_ascii() is "cmt." | "cmts." | "comment" | "comments"
}

// After "z" comes "aa". The outline has blotted out any "(1)" that follows.
fn is_comment_letter(word: Str) -> Bool {
  letters = word.bytes.filter(byte => byte != in_aside)
  letters.first() is some('a'..='z') and letters.all(byte => byte == letters[0])
}

// The words that stand for a source, in a part of a clause that has no citation. If the clause has
// one elsewhere, they may only be prose about that, so it takes a name or a word such as "with".
fn source_in(outline: Str, gap: Span, clause: Span) -> Span? {
  if gap.of(outline).starts_with(" and accompanying text") { return none }
  var spans = split(outline, gap, ' ').filter(span => not is_filler(span.of(outline)))
  follows_citation = gap.from > clause.from
  if follows_citation {
    // The parentheses after a citation are its own.
    spans.remove_range(0, try spans.find_where(span => outline[span.from] != in_aside))
  }

  own = spans.filter(span => not is_connective(span.of(outline)))
  (first, last) = (try own.first(), try own.last())
  counts = if follows_citation {
    first != spans[0] or is_name(first.of(outline))
  } else {
    // Words that run straight into a citation are prose about it, or the start of its own name.
    is_set_off = outline[first.from..gap.to].has(',')
    has_name = own.any(span => is_name(span.of(outline)))
    gap == clause or last != spans.last() or (is_set_off and has_name)
  }

  if counts { Span { from: first.from, to: last.to } } else { none }
}

const punctuation = ascii_set(" .,:()")

fn is_filler(word: Str) -> Bool {
  word.trim_chars(punctuation).is_empty() or words.is_signal(word) or words.is_opener(word)
}

fn is_connective(word: Str) -> Bool { word is "and" | "or" | "with" | "but" }

fn is_name(word: Str) -> Bool { words.is_capitalized(word) or word[0].is_digit() }

// The words stop short of any citation that's in a parenthesis among them.
fn up_to_citation(text: Str, span: Span, cited: [Span]) -> Span? {
  to = cited.first_where(it => span.has(it.from))?.from else span.to
  size = text[span.from..to].trim_end_chars(ascii_set(" .,(")).size
  if size == 0 { none } else { Span { from: span.from, to: span.from + size } }
}
