// Recognizes shorthand: id., supra, short case citations and references to other notes. As in
// full.stet, a finder is given the text on either side of a point.
import ../rules/reading { Form }
import ../rules/source { Source, comma_after }
import ./cursor { Cursor, joined_pin }
import ./names
import ./pointers { pointer_before }
import ./words

// A short form, or the numbers of the notes that the reader is sent to. An id. is `elsewhere` if it
// names another volume or title, which would be another source.
pub type Shorthand = form(Form) | notes(List<Int>) | elsewhere(pin: Text)

// Shorthand that begins `lead` bytes before the point and ends `size` bytes after it.
pub data Short { shorthand: Shorthand, lead: Int, size: Int }

// With these words, a reference to notes sends the reader to the text that calls them.
pub const text_wordings: List<Text> = [" text accompanying", " text at"]

// The `known` sources help to tell a name from the prose before it.
pub fn find_short(before: Str, rest: Str, known: [Source]) -> Short? {
  id(before, rest)
    else supra(before, rest, known)
    else note_above(rest)
    else short_case(before, rest, known)
    else name_at_page(before, rest, known)
}

fn id(before: Str, rest: Str) -> Short? {
  var cursor = Cursor { rest }
  has_no_period =
    rest.starts_with("Id at ") or (rest.starts_with("id at ") and not before.ends_with("the "))
  is_id = cursor.skip_any(["Id.", "id.", "Ibid.", "ibid.", "Ibid", "ibid"])
    or (has_no_period and cursor.skip_any(["Id", "id"]))
  if not is_id { return none }
  if not cursor.at_word_end() { return none }
  if cursor.other_part() is some(part) {
    return Short { shorthand: :elsewhere(part), lead: 0, size: rest.size - cursor.rest.size }
  }

  pin = id_pin(edit cursor)
  is_prose = has_no_period or (rest.starts_with("id.") and before.ends_with("the "))
  if pin.is_empty() and is_prose { return none }

  size = size_before(cursor.rest, rest)
  volume = names.number_size(before)
  Short {
    shorthand: if volume > 0 { :elsewhere(pin) } else { :form(:id(pin)) },
    lead: volume,
    size,
  }
}

// How much of `text` is shorthand, if `after` follows that. The period of "Id." or "op. cit." may
// end the sentence too, and then any other form will need it.
pub fn size_before(after: Str, text: Str) -> Int {
  size = text.size - after.size
  ends_sentence =
    after.is_empty() or (after.strip_prefix(" ") is some(next) and opens_sentence(next))
  if ends_sentence and text[size - 1] == '.' { size - 1 } else { size }
}

pub fn opens_sentence(text: Str) -> Bool {
  ["“", "\"", "‘", "'"].any(quote => text.starts_with(quote))
    or text.get(0) is some('0'..='9')
    or words.is_capitalized(text.trim_prefix("["))
}

// A pinpoint that's missed would have the last one carried in its place.
fn id_pin(edit cursor: Cursor) -> Text {
  cursor.skip_any([", slip op.", " slip op."])
  var as_rule = copy cursor
  rule = as_rule.rule_pin()
  usual = cursor.short_pin_with_volume()
  pin = if usual.is_empty() { cursor.unusual_pin() } else { usual }
  if rule is some(longer) and as_rule.rest.size <= cursor.rest.size {
    cursor.rest = as_rule.rest
    return longer
  }

  pin
}

fn supra(before: Str, rest: Str, known: [Source]) -> Short? {
  var cursor = Cursor { rest }
  if not cursor.skip_any(["supra", "Supra", "infra", "Infra", "op. cit."]) { return none }
  if not cursor.at_word_end() { return none }

  var numbered = copy cursor
  numbered.skip(",")
  is_to_text = text_wordings.any(wording => numbered.skip(wording))

  // "At n.4" could be a note of the source's own.
  if numbered.rest.starts_with(" at note") { numbered.skip(" at") }
  notes = if numbered.skip(" ") { note_numbers(edit numbered) } else { [] }
  if not notes.is_empty() { cursor.rest = numbered.rest }
  is_to_source = notes.size <= 1 and not is_to_text
  name = if is_to_source { name_before(before, known) } else { "" }

  // "Katz, supra, 389 U.S. at 351" is one reference.
  var reported = copy cursor
  if notes.is_empty()
      and not name.is_empty()
      and reported.skip(", ")
      and volume_and_pin(edit reported) is some((volume, page)) {
    form = Form.reporter(name, volume, page)
    return Short {
      shorthand: :form(form),
      lead: lead_of(name, before),
      size: rest.size - reported.rest.size,
    }
  }

  pin = if is_to_source { cursor.short_pin_with_volume() } else { "" }
  size = size_before(cursor.rest, rest)

  if name.is_empty() and notes.is_empty() { return none }
  if name.is_empty() and pin.is_empty() { return Short { shorthand: :notes(notes), lead: 0, size } }
  Short { shorthand: :form(:supra(name, notes.first(), pin)), lead: lead_of(name, before), size }
}

// The older way to send the reader to a note: "note 4 above", or "note 4, supra".
fn note_above(rest: Str) -> Short? {
  var cursor = Cursor { rest }
  notes = note_numbers(edit cursor)
  if notes.is_empty() { return none }
  cursor.skip(",")
  if not cursor.skip_any([" above", " below", " supra", " infra"]) { return none }
  Short { shorthand: :notes(notes), lead: 0, size: rest.size - cursor.rest.size }
}

// "See note 2", or the last two words of "supra Part II and note 3". `before` is all of the note
// that comes before it.
pub fn bare_notes(before: Str, rest: Str) -> Short? {
  if not rest.starts_with("note") and not rest.starts_with("Note") { return none }
  var cursor = Cursor { rest }
  notes = note_numbers(edit cursor)
  is_of_another = cursor.rest.starts_with(" of ") or cursor.rest.starts_with(" in ")
  if notes.is_empty() or is_of_another or pointer_before(before) is none { return none }
  Short { shorthand: :notes(notes), lead: 0, size: rest.size - cursor.rest.size }
}

// The numbers in a reference to notes, if it has no word of its own for which way they lie.
pub fn bare_numbers(written: Str) -> List<Int>? {
  var cursor = Cursor { rest: written }
  numbers = note_numbers(edit cursor)
  if cursor.rest.is_empty() { numbers } else { none }
}

// Reads "note 4" or "notes 3–5, 9".
fn note_numbers(edit cursor: Cursor) -> List<Int> {
  is_plural = cursor.skip_any(["notes ", "Notes ", "footnotes ", "nn. ", "nn."])
  if not is_plural and not cursor.skip_any(["note ", "Note ", "footnote ", "n. ", "n."]) {
    return []
  }

  var numbers = note_range(edit cursor, is_plural)
  while is_plural {
    var ahead = cursor
    if not ahead.skip_any([", and ", ", ", " and ", " & "]) { break }
    more = note_range(edit ahead, is_plural)
    if more.is_empty() { break }
    numbers.extend(more)
    cursor = ahead
  }

  numbers
}

// The end of a range may leave out the digits that don't change, as in "112–15".
fn note_range(edit cursor: Cursor, is_plural: Bool) -> List<Int> {
  first_digits = cursor.number() else return []
  first = note_number(first_digits) else return []
  var ahead = cursor
  is_range = ahead.skip_dash() or (is_plural and ahead.skip_any([" through ", " to "]))
  last_digits = (if is_range { ahead.number() } else { none }) else return [first]
  shared = first_digits.first_bytes(max(first_digits.size - last_digits.size, 0))
  last = note_number("{shared}{last_digits}") else return [first]
  if last < first { return [first] }
  cursor = ahead
  List.filled_by(last - first + 1, i => first + i)
}

// No chapter has ten thousand notes, and a longer number is something else.
pub fn note_number(digits: Str) -> Int? {
  if digits.size > 4 { return none }
  Int(try digits.parse_digits(10))
}

// "Katz, 389 U.S. at 351" or "§ 706, 78 Stat. at 259". Pinpoints to other reports of the case are
// dropped, as in full.stet.
fn short_case(before: Str, rest: Str, known: [Source]) -> Short? {
  var cursor = Cursor { rest }
  (volume, pin) = try volume_and_pin(edit cursor)
  if not volume.has('.') and not known.any(source => source.volume == volume) { return none }
  loop {
    var ahead = cursor
    if not ahead.skip(", ") or volume_and_pin(edit ahead) is none { break }
    cursor = ahead
  }

  whole = before.strip_suffix(", ") else ""
  (named, section) = names.cut_section(whole, volume)
  name = name_at_end(named, known)
  form = Form.reporter(name, volume, joined_pin(section, pin))
  lead = lead_of(whole.last_bytes(names.size_with_section(whole, named, name)), before)
  Short { shorthand: :form(form), lead, size: rest.size - cursor.rest.size }
}

fn volume_and_pin(edit cursor: Cursor) -> (Text, Text)? {
  // The Supreme Court puts a comma after the reporter, which a volume can't otherwise have.
  (head, some(_)) = cursor.rest.first_bytes(60).cut_text(" at ") else return none
  var probe = Cursor { rest: head.trim_suffix(",") }
  volume = try probe.volume()
  if not probe.rest.is_empty() { return none }
  cursor.skip(head)
  pin = cursor.short_pin()
  if pin.is_empty() { none } else { (volume, pin) }
}

// The informal "Katz at 351". It has to end its clause, or it could be the title "Katz at 40, …".
fn name_at_page(before: Str, rest: Str, known: [Source]) -> Short? {
  var cursor = Cursor { rest }
  if not cursor.skip("at ") { return none }
  pin = try cursor.pages()
  if cursor.rest.get(0) is not none | some('.' | ';' | ')') { return none }
  named = try before.strip_suffix(" ")
  candidates = [names.whole_party(named), names.party(named)]
  name = try candidates.first_where(it => {
    not it.is_empty() and known.any(source => source.is_called(it) or source.given_name == it)
  })

  size = rest.size - cursor.rest.size
  Short { shorthand: :form(:supra(name, none, pin)), lead: name.size + 1, size }
}

// How much of the end of `before` is this name and what parts it from the rest of its shorthand.
fn lead_of(name: Str, before: Str) -> Int {
  if name.is_empty() {
    0
  } else {
    name.size + (if before.ends_with(", ") { 2 } else { 1 })
  }
}

// The name that ends `before`, with its comma. If that's inside a closing quotation mark, the words
// are only a name if a source goes by them.
fn name_before(before: Str, known: [Source]) -> Str {
  if before.strip_suffix(", ") is some(named) { return name_at_end(named, known) }
  quoted = before.strip_suffix(" ") else return ""
  if comma_after(quoted) != " " { return "" }
  name = name_at_end(quoted, known)
  if known.any(source => source.is_called(name) or source.answers_to(name)) { name } else { "" }
}

// The longest name that ends `named` and that a known source goes by, or else the likeliest one.
fn name_at_end(named: Str, known: [Source]) -> Str {
  own_size = editor_name_size(named, known)
  var name = names.heading(named)
  while name.size > own_size {
    if known.any(source => source.short_name == name) { return name }
    if known.any(source => source.answers_to(name)) { return name }
    name = after_break(name)
  }

  if own_size > 0 and names.party(named).size <= own_size { return named.last_bytes(own_size) }
  guess = names.whole_party(named)
  if guess.cut(' ').0 is "Part" | "Section" | "Chapter" { return "" }
  names.with_number(named, guess)
}

// How much of the end of `named` is a name that the editor gave. Hers needn't have capitals.
fn editor_name_size(named: Str, known: [Source]) -> Int {
  var size = 0
  for source in known {
    if source.editor_name.size <= size { continue }
    before = named.strip_suffix(source.editor_name) else continue
    if before.bytes.last() is none | some(' ' | '(' | '[') { size = source.editor_name.size }
  }

  size
}

// What follows the first place where a name could begin, which is never in the middle of
// "Jane Smith" or "Hartzog & Solove".
fn after_break(text: Str) -> Str {
  var rest = text
  loop {
    (word, some(after)) = rest.cut(' ') else return ""
    is_link = word is "&" | "and" | "v."
    if word.ends_with(",") or words.ends_sentence(word) or (words.is_small(word) and not is_link) {
      return after
    }

    rest = after
  }
}
