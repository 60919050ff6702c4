// Reads the parts of a citation from left to right: numbers, pinpoints and dates. A method that
// finds nothing leaves the cursor where it was.
import ../rules/addresses { is_link, joint_size, without_punctuation }
import ../rules/source { is_division, is_gazette, rule_label, units }

pub data Cursor { rest: Str }

const digits = ascii_set("0123456789")
const roman_digits = ascii_set("ivx")
const word_bytes = ascii_set_where(c => c is 'a'..='z' | 'A'..='Z' | '0'..='9')
const section_bytes = ascii_set_where(c => c is 'a'..='z' | 'A'..='Z' | '0'..='9' | '.' | ':' | '-')

pub fn Cursor.skip(edit self, text: Str) -> ignorable Bool {
  @rest = @rest.strip_prefix(text) else return false
  true
}

pub fn Cursor.skip_any(edit self, texts: [Str]) -> ignorable Bool {
  for text in texts {
    if @skip(text) { return true }
  }

  false
}

// A long dash is only a range's if a number follows it.
pub fn Cursor.skip_dash(edit self) -> Bool {
  is_range = @rest.strip_prefix("—")?.get(0) is some('0'..='9')
  @skip_any(["–", "-", "−", "‑"]) or (is_range and @skip("—"))
}

// What has been read since the cursor was at `start`.
pub fn Cursor.since(self, start: Cursor) -> Text { start.rest[..start.rest.size - @rest.size] }

fn Cursor.run_of(edit self, set: AsciiSet) -> Text {
  size = @rest.bytes.skip(0, set)
  run = Text(@rest[..size])
  @rest = @rest[size..]
  run
}

pub fn Cursor.at_word_end(self) -> Bool { @rest.bytes.skip(0, word_bytes) == 0 }

// Digits that make up a whole word, so not the "2" of "2d". They may be grouped, as in "59,941".
pub fn Cursor.number(edit self) -> Text? {
  var ahead = self
  if ahead.run_of(digits).is_empty() { return none }
  var group = copy ahead
  if group.skip(",") and group.run_of(digits).size == 3 { ahead.rest = group.rest }
  if not ahead.at_word_end() { return none }
  found = ahead.since(self)
  self = ahead
  found
}

// A pinpoint to pages, such as "351", "743–44", "12 n.3" or "5, 9".
pub fn Cursor.pages(edit self) -> Text? {
  start = self
  if not @skip_page_range() { return none }
  loop {
    var ahead = self
    if not (ahead.skip(", ") and ahead.skip_page_range()) or ahead.is_before_title() { break }
    self = ahead
  }

  @since(start)
}

// A number that's followed by a capital is the volume of another citation, and not a page.
pub fn Cursor.is_before_title(self) -> Bool {
  @rest.starts_with(" ") and @rest.get(1) is some('A'..='Z')
}

fn Cursor.skip_page_range(edit self) -> Bool {
  if not @skip_page() { return false }
  var range = self
  if range.skip_dash() and range.skip_page() { self = range }
  @skip_notes()
  true
}

fn Cursor.skip_notes(edit self) {
  var note = self
  if note.skip_any([" n.", " nn.", " & n.", " & nn."]) {
    note.skip(" ")
    if note.skip_page_range() { self = note }
  }
}

// A page is "351", a star page such as "*3", a newspaper's "A1" or a preface's "xii". A
// transcript's has its line too, as in "12:5".
fn Cursor.skip_page(edit self) -> Bool {
  var ahead = self
  if ahead.run_of(roman_digits).is_empty() {
    if ahead.rest.get(0) is some('*' | 'A'..='Z') { ahead.rest = ahead.rest[1..] }
    if ahead.number() is none { return false }
    var line = copy ahead
    if line.skip(":") and line.number() is not none { ahead.rest = line.rest }
  }

  if not ahead.at_word_end() { return false }
  self = ahead
  true
}

// A pinpoint that names its own unit, such as "§ 2703(d)", "¶ 12" or "amend. XIV, § 1".
pub fn Cursor.division(edit self) -> Text? {
  var found = try @one_division()
  loop {
    var ahead = self
    if not ahead.skip(", ") { break }
    found.add(", {ahead.one_division() else break}")
    self = ahead
  }

  found
}

// A division with any note or page in it, such as "§ 15-1, at 1302", is one pinpoint.
pub fn Cursor.division_and_page(edit self) -> Text? {
  var found = try @division()
  start = self
  @skip_notes()
  found.add(@since(start))
  var ahead = self
  if ahead.skip_any([", at ", " at "]) and ahead.pages() is some(pages) {
    found.add(", at {pages}")
    self = ahead
  }

  found
}

fn Cursor.one_division(edit self) -> Text? {
  unit = try units.first_where(unit => @rest.starts_with(unit))
  var ahead = self
  ahead.skip(unit)
  ahead.skip(" ")
  start = ahead
  if not ahead.skip_section() { return none }
  is_plural = unit == "§§" or unit == "¶¶"
  loop {
    var more = ahead
    if not (more.skip("–") or (is_plural and more.skip(", "))) { break }
    if not more.skip_section() or more.is_before_title() { break }
    ahead = more
  }

  self = ahead
  "{unit} {ahead.since(start)}"
}

// Skips "2703(d)(1)", "13.03[A]" or "XIV", but not the period that ends the sentence.
fn Cursor.skip_section(edit self) -> Bool {
  if @rest.get(0) is not some('0'..='9' | 'I' | 'V' | 'X' | 'L' | '(') { return false }
  start = self
  number = @rest[..@rest.bytes.skip(0, section_bytes)].trim_end_chars(ascii_set(".:-"))
  @skip(number)
  loop {
    var ahead = self
    is_open = ahead.skip_any(["(", "["]) and ahead.run_of(word_bytes).size > 0
    if not (is_open and ahead.skip_any([")", "]"])) { break }
    self = ahead
  }

  @rest.size < start.rest.size
}

// One or more rules, such as "702", "23.1", "12(b)(1)–(3)" or "401, 403".
fn Cursor.rules(edit self) -> Text? {
  start = self
  if @rest.get(0) is not some('0'..='9') or not @skip_rule() { return none }
  loop {
    var ahead = self
    if not (ahead.skip_dash() or ahead.skip(", ")) { break }
    if not ahead.skip_rule() or ahead.is_before_title() { break }
    self = ahead
  }

  @skip_notes()
  @since(start)
}

// Skips a rule's number, its subdivisions, or both.
fn Cursor.skip_rule(edit self) -> Bool {
  var ahead = self
  while not ahead.run_of(digits).is_empty() {
    if ahead.rest.get(1) is not some('0'..='9') or not ahead.skip_any([".", ":"]) {
      if ahead.run_of(word_bytes).size > 1 { return false }
      break
    }
  }

  loop {
    var inner = copy ahead
    label = if inner.skip("(") { inner.run_of(word_bytes) } else { "" }
    is_label = label.trim_start_chars(roman_digits).is_empty() or label.size <= 3
    if label.is_empty() or not is_label or not inner.skip(")") { break }
    ahead.rest = inner.rest
  }

  has_moved = ahead.rest.size < @rest.size
  self = ahead
  has_moved
}

// The same, with any place in them that follows, as in "702, ¶ 2".
pub fn Cursor.rules_and_place(edit self) -> Text? {
  rules = try @rules()
  place = if @rest.starts_with(", ") { @short_pin() } else { "" }
  joined_pin(rules, place)
}

// One pinpoint for a division and a place in it. Either may be empty.
pub fn joined_pin(division: Str, place: Str) -> Text {
  if division.is_empty() or place.is_empty() { return division + place }
  "{division}{if is_division(place) { ", " } else { ", at " }}{place}"
}

// A pinpoint after an id. that could be to a rule: " at 12(b)", " 56(a)" or " R. 704".
pub fn Cursor.rule_pin(edit self) -> Text? {
  var ahead = self
  ahead.skip(",")
  if not ahead.skip(" ") { return none }
  is_announced = ahead.skip("at ") or ahead.rest.starts_with(rule_label)
  pin = if ahead.skip_any([rule_label, "r. ", "Rule "]) {
    "{rule_label}{try ahead.rules_and_place()}"
  } else {
    try ahead.rules()
  }

  if not is_announced and not ahead.is_set_off() { return none }
  self = ahead
  pin
}

// Whether a number that ends here is set off from the prose, and so doesn't begin a sentence.
fn Cursor.is_set_off(self) -> Bool {
  @rest.get(0) is not some(' ') or @rest.starts_with(" (") or @rest.starts_with(" advisory ")
}

// A pinpoint as shorthand writes it: " at 5", ", at 5", ", p. 5" or " § 3". It's empty if there's
// none.
pub fn Cursor.short_pin(edit self) -> Text {
  var ahead = self
  has_comma = ahead.skip(",")
  if not ahead.skip(" ") { return "" }
  is_announced = ahead.skip_any(["at pp. ", "at p. ", "at ", "pp. ", "p. "])
  pin = ahead.division_and_page() else ahead.pages() else return ""

  // With nothing to announce it, a number is only a page if it's set off from the prose.
  is_set_off = has_comma and not ahead.is_before_title()
  if not (is_announced or is_division(pin) or is_set_off) { return "" }
  self = ahead
  pin
}

// The same, with the volume that an act has between its section and its page, as in
// " § 706, 78 Stat. at 259". With a date, that would be a citation of its own.
pub fn Cursor.short_pin_with_volume(edit self) -> Text {
  section = @short_pin()
  var ahead = self
  if not section.starts_with("§") or section.contains(" at ") or not ahead.skip(", ") {
    return section
  }

  volume = ahead.volume() else return section
  has_at = ahead.skip(" at")
  if not is_gazette(volume) or not ahead.skip(" ") { return section }
  pages = ahead.pages() else return section
  var dated = copy ahead
  if not has_at and dated.date() is not none { return section }
  self = ahead
  "{section}, {volume} at {if has_at { pages[..] } else { pages.cut_text(", ").1 else pages }}"
}

// What can only be a pinpoint after an id., though it's in no usual form: " at ___", " at 5a",
// " at para. 5" or a bare " 360". It's empty if there's none.
pub fn Cursor.unusual_pin(edit self) -> Text {
  var ahead = self
  is_announced = ahead.skip_any([", at ", " at "])
  if not is_announced and not ahead.skip(" ") { return "" }
  start = ahead
  if is_announced {
    ahead.skip_any(["para. ", "paras. ", "page ", "fn. ", "n. ", "col. "])
  }

  word = ahead.rest.cut(' ').0.trim_end_chars(ascii_set(".,;:)]"))
  ahead.skip(word)
  is_pin = if is_announced {
    word.bytes.any(byte => byte.is_digit() or byte == '_')
  } else {
    word.parse_digits(10) is not none and ahead.is_set_off()
  }

  if not is_pin { return "" }
  self = ahead
  ahead.since(start)
}

// A part of a code that no source has a place for, such as " tit. 10, § 3104" or " pt. 160".
pub fn Cursor.other_part(edit self) -> Text? {
  var ahead = self
  if not ahead.skip(" ") { return none }
  start = ahead
  if not ahead.skip("pmbl.")
      and not (ahead.skip_any(["tit. ", "pt. "]) and ahead.number() is not none) {
    return none
  }

  _ = ahead.short_pin()
  self = ahead
  ahead.since(start)
}

// A parenthesis that ends with a year, such as " (1967)" or " (2d ed. 1990)", with its space.
pub fn Cursor.date(edit self) -> Text? {
  start = self
  (inside, after) = (try @rest.strip_prefix(" (")).cut(')')
  if inside.has('(') or not is_year(inside.last_bytes(4)) { return none }
  if inside.get(0) is some('a'..='z') and not inside.contains("ed.") { return none }
  @rest = try after
  @since(start)
}

// A parenthesis such as " (No. 16-402)", with its space.
pub fn Cursor.docket(edit self) -> Text? {
  start = self
  if not @rest.starts_with(" (No. ") and not @rest.starts_with(" (Nos. ") { return none }
  @rest = try @rest.cut(')').1
  @since(start)
}

// What may follow a full citation as part of it, in any order: a web address, archive links, and a
// short name that the author has chosen. A work that `goes_by_address` takes one in any style.
pub fn Cursor.additions(edit self, goes_by_address: Bool = false) -> Text {
  start = self
  while @skip_address(goes_by_address) or @skip_link() or @skip_hereinafter() {}
  @since(start)
}

fn Cursor.skip_address(edit self, in_any_style: Bool) -> Bool {
  @rest = @rest[(joint_size(@rest, in_any_style) else return false)..]
  @skip(without_punctuation(@rest.cut(' ').0))
}

pub fn Cursor.skip_link(edit self) -> Bool {
  link = @rest.trim_prefix(",").strip_prefix(" ") else return false
  size = (link.bytes.find(']') else return false) + 1
  if not is_link(link[..size]) { return false }
  @rest = link[size..]
  true
}

fn Cursor.skip_hereinafter(edit self) -> Bool {
  inside = @rest.strip_prefix(" [hereinafter ") else return false
  @rest = inside.cut(']').1 else return false
  true
}

pub fn is_year(word: Str) -> Bool {
  word.size == 4 and word.to_int() is some(year) and 1200 <= year < 2200
}

// A volume and its reporter or journal, such as "389 U.S.", "5 U.S. (1 Cranch)" or "9 F.4th".
pub fn Cursor.volume(edit self) -> Text? {
  var ahead = self
  _ = try ahead.number()
  if not ahead.is_before_title() { return none }
  var words = 0
  while ahead.skip_reporter_word() { words += 1 }
  if not (1 <= words <= 8) { return none }
  found = ahead.since(self)
  self = ahead
  found
}

fn Cursor.skip_reporter_word(edit self) -> Bool {
  after_space = @rest.strip_prefix(" ") else return false
  if after_space.starts_with("(") {
    (series, after) = after_space.cut(')')
    if series.size > 16 or not series.has(' ') or series.get(1) is not some('0'..='9') {
      return false
    }

    @rest = after else return false
    return true
  }

  word = after_space.cut(' ').0
  if word.has(',') or word.has(';') { return false }
  is_part =
    word.get(0) is some('A'..='Z') or word is "&" | "of" | "on" | "2d" | "3d" | "4th" | "5th"
  if is_part { @rest = after_space[word.size..] }
  is_part
}
