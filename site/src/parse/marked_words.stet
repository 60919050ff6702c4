// Finds the citations in typed text that are in words that the editor has marked before. The page
// couldn't read those by itself, or read only part of them.
import ../rules/addresses { is_address }
import ../rules/endings { before_brackets }
import ../rules/library { best_fitting }
import ../rules/source { Source, unit_of }
import ./cursor { Cursor }
import ./found { Found }
import ./full { add_to_ending }
import ./quotations { quotations_in }
import ./scan { scan }
import ./words

// The longest come first. What's in a quotation is the quoted writer's, even in those words.
pub fn marked_in(text: Str, sources: [Source]) -> List<Found> {
  if sources.all(source => source.marked is none) { return [] }
  read = scan(text, sources)
  var all = List<Found>()
  for source in sources {
    :words(report, _) = source.marked else continue
    head = source.heading() + report
    for from in 0..text.size {
      is_here = text.bytes[from..].starts_with(head) and not is_word_part(text.get(from - 1))
      if head.is_empty() or not is_here { continue }
      if citation_at(text, from, from + head.size, source, read) is some(found) { all.push(found) }
    }
  }

  all.extend(read.filter_map(found => with_marked_words(found, text, sources)))
  quotations = quotations_in(text)
  all.retain(
    found => quotations.all(
      it => found.span().holds(it.whole) or not found.span().overlaps(it.whole)
    )
  )
  all.sorted_by(found => found.from - found.to)
}

pub fn is_word_part(byte: u8?) -> Bool { byte is some('a'..='z' | 'A'..='Z' | '0'..='9') }

// A citation that the page reads, with the words on either side that its source was corrected by.
fn with_marked_words(found: Found, text: Str, sources: [Source]) -> Found? {
  :full(typed, _) = found.mention else return none
  marked = best_fitting(sources, typed, none).filter(id => sources[id].marked is not none)
  source = sources[try marked.first()]
  (around, after) = source.words_around()
  before = around + (source.heading().strip_suffix(typed.heading()) else "")
  Found {
    ..found,
    from: text[..found.from].trim_suffix(before).size,
    to: text.size - text[found.to..].trim_prefix(after).size,
  }
}

// The citation of this source whose first words are these bytes, if there's one. `read` is what the
// page makes of the text by itself.
fn citation_at(text: Str, from: Int, head_end: Int, source: Source, read: [Found]) -> Found? {
  var cursor = Cursor { rest: text[head_end..] }
  var pin = take_pin(edit cursor)

  // A source that has a volume is known by that, whatever date is typed.
  own = before_brackets(source)
  var dated = Text(own)
  is_dated = cursor.skip(dated) and not dated.is_empty()
  if not is_dated and not dated.is_empty() {
    if source.volume.is_empty() { return none }
    dated = cursor.date() else dated
  }

  if pin.is_empty() { pin = take_pin(edit cursor) }
  var typed = copy source
  if not cursor.skip(source.tail()[own.size..]) or source.tail() == own {
    additions = cursor.additions()
    if not additions.is_empty() { typed.ending = own }
    add_to_ending(edit typed, additions)
    cursor.skip(source.history)
  }

  typed.ending = dated + typed.ending[own.size..]
  to = text.size - cursor.rest.size
  touched = read.filter(it => it.from < to and from < it.to)
  is_cut = touched.any(it => it.mention is not :unread and (it.from < from or to < it.to))
  if is_cut or is_word_part(cursor.rest.get(0)) or (not is_dated and cursor.is_before_title()) {
    return none
  }

  // By themselves, the words are only prose unless they stand where a source would.
  stands_alone = not touched.is_empty()
    and (cursor.rest.get(0) is not some(' ') or cursor.rest.starts_with(" ("))
  if pin.is_empty() and not is_dated and not stands_alone { return none }
  Found { mention: :full(typed, pin), from, to }
}

// A marked pinpoint may be in any form, such as "§ 652B cmt. a" or "col. 5". It's taken to be
// numbers, each of which may have a word before it. After such a word a letter counts as a number.
fn take_pin(edit cursor: Cursor) -> Text {
  var ahead = copy cursor
  if not ahead.skip_any([", at ", " at ", ", ", " "]) { return "" }
  var size = 0, at = 0, is_labeled = false
  for word in ahead.rest.split(' ') {
    bare = word.trim_end_chars(ascii_set(".,;:"))
    own = if bare.has('(') { bare } else { bare.trim_end_chars(ascii_set(").")) }
    if word.get(0) is none | some('(' | '[') or is_address(word) { break }
    if own.bytes.any(byte => byte.is_digit()) or (is_labeled and is_numeral(own)) {
      (size, is_labeled) = (at + own.size, false)
      if word != own and word != "{own}," { break }
    } else if not is_labeled and is_label(word, follows_number: size > 0) {
      is_labeled = true
    } else {
      break
    }

    at += word.size + 1
  }

  if size == 0 { return "" }
  cursor.rest = ahead.rest[size..]
  ahead.rest[..size]
}

fn is_label(word: Str, follows_number: Bool) -> Bool {
  if unit_of(word) is not none or word is "&" | "at" { return true }
  is_plain = not words.is_small(word) and not words.is_signal(word) and not word.ends_with(",")
  is_plain and (word.ends_with(".") or not follows_number)
}

fn is_numeral(word: Str) -> Bool {
  not word.is_empty() and (word.size == 1 or word.trim_chars(ascii_set("IVXLivxl")).is_empty())
}
