// Recognizes full citations. Each kind has a part that prose hardly ever has: a volume and a page,
// a section sign, or a date in parentheses. A finder is given the text on either side of a point,
// checks whether that part begins there, and looks back for the names.
import ../rules/addresses { addresses_in }
import ../rules/library { section_of }
import ../rules/source { Kind, Source, is_division, is_gazette }
import ../rules/text { last_word }
import ./cursor { Cursor, is_year, joined_pin }
import ./names
import ./quotations { quotation_ending }
import ./words

// A full citation, which begins `lead` bytes before the point and ends `size` bytes after it.
pub data Full { source: Source, pin: Text, lead: Int, size: Int }

pub fn find_full(before: Str, rest: Str) -> Full? {
  var full = published(before, rest) else return legislation(before, rest) else rule(before, rest)
  if full.source.kind != :article and filing(before, rest) is some(filed) { full = filed }
  var cursor = Cursor { rest: rest[full.size..] }
  goes_by_address = full.source.volume.is_empty()
  add_to_ending(edit full.source, cursor.additions(goes_by_address))
  if goes_by_address and not addresses_in(full.source.ending).is_empty() {
    full.source.kind = :other
  }

  Full { ..full, size: rest.size - cursor.rest.size }
}

fn published(before: Str, rest: Str) -> Full? { reported(before, rest) else dated(before, rest) }

// A case or an article, at its volume.
fn reported(before: Str, rest: Str) -> Full? {
  var cursor = Cursor { rest }
  volume = try cursor.volume()
  if not cursor.skip(" ") { return none }
  start = try cursor.number()
  page = pin_after_start(edit cursor)
  parallels = parallel_reports(edit cursor)
  date = cursor.date()

  quoted = quoted_article(before, volume)
  whole = before.strip_suffix(quoted?.after_title else ", ") else ""
  (named, section) = names.cut_section(whole, volume)
  var source = quoted else heading_source(named, volume)
  name_size = names.size_with_section(whole, named, source.heading())

  // With no date, it takes a name to make this a citation, and "Boston, 5 March 1990" isn't one.
  is_day = is_year(start) and not volume.has('.') and not volume.ends_with(" WL")
  if date is none and (name_size == 0 or is_day) { return none }

  (source.volume, source.start, source.ending) = (volume, start, parallels + (date else ""))
  lead = if name_size == 0 { 0 } else { name_size + source.after_title.size }
  Full { source, pin: joined_pin(section, page), lead, size: rest.size - cursor.rest.size }
}

fn pin_after_start(edit cursor: Cursor) -> Text {
  if cursor.rest.starts_with(", ") { cursor.short_pin() } else { "" }
}

// Other reports of the same case, such as ", 88 S. Ct. 507". Their own pinpoints are dropped, since
// nothing says what they'd be for a later reference.
pub fn parallel_reports(edit cursor: Cursor) -> Text {
  var found = ""
  loop {
    var ahead = cursor
    if not ahead.skip(", ") { break }
    volume = ahead.volume() else break
    if not ahead.skip(" ") { break }
    found.add(", {volume} {ahead.number() else break}")
    _ = pin_after_start(edit ahead)
    cursor = ahead
  }

  found
}

// The kind and the names of whatever is reported in `volume`.
fn heading_source(before: Str, volume: Str) -> Source {
  heading = names.heading(before)
  if is_gazette(volume) { return unsigned(heading) }

  if is_journal(volume) {
    work = names.work(heading)
      else names.work(names.clause(before))
      else return Source { kind: :article, title: heading, short_name: heading }
    return authored(:article, work)
  }

  if not heading.contains(" v. ") and names.work(heading) is some(work) and work.author.has(' ') {
    return authored(:article, work)
  }

  title = names.case_name(before)
  is_collection = title.is_empty() and not volume.has('.') and volume.count(" ") > 2
  if is_collection { return Source { kind: :book } }
  Source { kind: :case, title, short_name: names.party_to_cite(title) }
}

// An article whose title is in quotation marks, which ends `before`. The title is taken as one
// word, whatever it has in it.
fn quoted_article(before: Str, volume: Str) -> Source? {
  after_title = if before.ends_with(", ") { ", " } else { " " }
  named = try before.strip_suffix(after_title)
  quoted = try quotation_ending(named)
  (title, stand_in) = (quoted.whole.of(named), "Q".repeat(named.size - quoted.whole.from))
  masked = named[..quoted.whole.from] + stand_in
  var source = heading_source(masked, volume)
  if source.kind != :article or not source.title.ends_with(stand_in) { return none }

  // Words that are quoted from it come after prose, or have few capitals.
  parts = quoted.inside.of(named).words().list()
  starts_clause = source.heading() == names.clause(masked)
  is_title = if parts.all(words.fits_title) {
    starts_clause or not source.author.is_empty()
  } else {
    starts_clause and source.author.has(' ') and parts[0] != parts[0].lower_ascii()
  }

  if not is_title { return none }
  source.title = source.title.replace(stand_in, title)
  Source { ..source, after_title, short_name: source.short_name.replace(stand_in, title) }
}

pub fn is_case_reporter(volume: Str) -> Bool { not is_gazette(volume) and not is_journal(volume) }

fn is_journal(volume: Str) -> Bool {
  volume.words().list().any(word => word is "Rev." | "J." | "L.J." | "J.L." | "Q." | "L.Q.")
}

pub fn authored(kind: Kind, work: names.Work) -> Source {
  is_unsigned = work.author is "Note" | "Comment"
  short_name = if is_unsigned { Text(work.title) } else { names.surnames(work.author) }
  Source { kind, author: work.author, title: work.title, short_name }
}

// A brief or a transcript, whose title and page come directly before its case.
fn filing(before: Str, rest: Str) -> Full? {
  named = before.trim_end_chars(ascii_set(", "))
  heading = names.heading(named)
  lead = before.size - named.size + heading.size
  (title, pin, size) = try filing_title(heading)
  after = before.last_bytes(lead - size)
  if not words.is_capitalized(title) or words.is_small(after.cut(' ').0) { return none }
  case = try published(after, rest)
  filed_in = after[..after.size - case.lead] + case.source.heading()
  is_case = case.source.kind == :case or (case.source.volume.is_empty() and names.is_case(filed_in))
  if not is_case or case.source.title.is_empty() { return none }

  // If only the case has a pinpoint, it's the case that's cited.
  if pin.is_empty() and not case.pin.is_empty() { return none }

  var cursor = Cursor { rest: rest[case.size..] }
  ending = case.source.ending + (cursor.docket() else "") + (cursor.date() else "")
  source = Source {
    kind: :other,
    title,
    short_name: title,
    filed_in,
    volume: case.source.volume,
    start: case.source.start,
    ending: ending + parallel_reports(edit cursor),
  }

  Full { source, pin, lead, size: rest.size - cursor.rest.size }
}

// The title and the pinpoint that begin `heading`, and how much of it comes before the case. With
// no "at" to announce a page, it takes a word such as "Brief" to tell a title from prose.
fn filing_title(heading: Str) -> (Str, Text, Int)? {
  for at, byte in heading.bytes {
    if byte != ' ' and byte != ',' { continue }
    var cursor = Cursor { rest: heading[at..] }
    start = cursor
    pin = cursor.short_pin()
    if (cursor.since(start).contains(" at ") or pin.starts_with("¶")) and cursor.skip(", ") {
      return (heading[..at], pin, heading.size - cursor.rest.size)
    }
  }

  parties = heading[..heading.find_bytes(" v. ") else heading.size]
  named = try parties[..parties.size - names.whole_party(parties).size].strip_suffix(", ")
  if not words.names_filing(named) { return none }
  (title, pin) = pin_at_end(named, may_be_bare: not is_year(named.last_bytes(4)))
  (title, pin, named.size + 2)
}

pub fn add_to_ending(edit source: Source, additions: Str) {
  source.ending.add(additions)
  take_short_name(edit source, additions)
}

pub fn take_short_name(edit source: Source, additions: Str) {
  if additions.cut_text("[hereinafter ").1 is some(rest) { source.short_name = rest.cut(']').0 }
}

// A code or a constitution, at its section or amendment.
fn legislation(before: Str, rest: Str) -> Full? {
  var cursor = Cursor { rest }
  division = try cursor.division()
  page = if cursor.rest.starts_with(", at ") { cursor.short_pin() } else { "" }
  pin = if page.is_empty() {
    copy division
  } else if division == section_of(division) {
    page
  } else {
    "{division}, at {page}"
  }

  code = try code_name(try before.strip_suffix(" "))
  act = act_name(before[..before.size - code.size - 1])
  date = cursor.date() else ""
  start = cursor
  while cursor.skip_link() {}
  source = Source {
    kind: if code.ends_with("Const.") { :constitution } else { :statute },
    author: act,
    title: code,
    start: section_of(division),
    ending: date + cursor.since(start),
  }

  Full { source, pin, lead: source.heading().size + 1, size: rest.size - cursor.rest.size }
}

// A rule, at its number.
fn rule(before: Str, rest: Str) -> Full? {
  var cursor = Cursor { rest }
  pin = try cursor.rules_and_place()
  title = try names.rule_set(before)
  var source = Source {
    kind: :statute,
    title,
    start: section_of(pin),
    ending: cursor.date() else "",
  }

  if not is_last_in_clause(cursor) { return none }
  add_to_ending(edit source, cursor.additions(goes_by_address: true))
  Full { source, pin, lead: title.size + 1, size: rest.size - cursor.rest.size }
}

// "18 U.S.C.", "U.S. Const.", "Cal. Penal Code" or "Del. Code Ann. tit. 8,".
fn code_name(before: Str) -> Str? {
  if before.ends_with("U.C.C.") { return before.last_bytes(6) }
  (earlier, some(last)) = before.cut_last(' ') else return none
  if last is "U.S.C." | "U.S.C.A." | "C.F.R." | "Const." {
    previous = last_word(earlier).trim_prefix("(")
    name = before.last_bytes(previous.size + 1 + last.size)
    direction = before[..before.size - name.size].trim_end()
    has_direction = last == "Const." and last_word(direction) is "N." | "S." | "W."
    return if has_direction { before.last_bytes(name.size + 3) } else { name }
  }

  if earlier.strip_suffix(" tit.") is some(code) {
    return before[code.size - (try code_name(code)).size..]
  }

  name = names.party(before)
  parts = name.words().list()
  is_abbreviated = (try parts.first()).ends_with(".")
  if not is_abbreviated or not parts.any(part => part is "Code" | "Stat." | "Law" | "Laws") {
    return none
  }

  // Maryland's code is divided by subject, as in "Md. Code Ann., Crim. Law".
  lead = before[..before.size - name.size]
  if lead.ends_with(" Code Ann., ") and code_name(lead.trim_suffix(", ")) is some(code) {
    return before.last_bytes(code.size + 2 + name.size)
  }

  names.with_number(before, name)
}

fn act_name(before: Str) -> Str {
  heading = names.heading(before.strip_suffix(", ") else "")
  is_act =
    heading.ends_with(" Act") or (heading.contains(" Act of ") and is_year(heading.last_bytes(4)))
  if is_act { heading } else { "" }
}

// A book or a report, at its date.
fn dated(before: Str, rest: Str) -> Full? {
  if not rest.starts_with("(") { return none }
  named = try before.strip_suffix(" ")
  spaced = " {rest.cut(')').0})"
  var probe = Cursor { rest: spaced }
  date = try probe.date()
  var cursor = Cursor { rest: try rest.strip_prefix(date[1..]) }

  is_periodical = words.is_month(date.trim_prefix(" (").cut(' ').0)
  heading = if is_periodical and is_last_in_clause(cursor) {
    names.headline(named)
  } else {
    names.heading(named)
  }

  Pinned { title, pin, aside } = split_pin(heading, is_dated: true)
  var source = dated_source(title, starts_clause: heading == names.clause(named), is_periodical)
    else if aside.is_empty() { return none } else { unsigned(title) }
  source.ending = aside + date
  lead = heading.size - title.size + source.heading().size + 1
  Full { source, pin, lead, size: rest.size - cursor.rest.size }
}

fn dated_source(heading: Str, starts_clause: Bool, is_periodical: Bool) -> Source? {
  if unreported_case(heading) is some(title) {
    return Source { kind: :case, title, short_name: names.party_to_cite(title) }
  }

  if names.work(heading) is some(work)
      and (starts_clause or work.author.has(' '))
      and not names.is_unsigned(heading, work, is_periodical) {
    return authored(:book, work)
  }

  other_source(heading, starts_clause)
}

// A case that isn't in a reporter yet has a docket number, or blanks for its pages.
fn unreported_case(heading: Str) -> Str? {
  (first, some(rest)) = heading.cut_text(" v. ") else return none
  start = first.size - names.whole_party(first).size
  could_be_work =
    first[..start].contains(", ") and not rest.contains(", No. ") and not rest.has('_')
  if could_be_work or not rest.contains(", ") { none } else { heading[start..] }
}

// Whether the citation ends its clause here, so that nothing before it can be a sentence's opening.
fn is_last_in_clause(take cursor: Cursor) -> Bool {
  _ = cursor.additions(goes_by_address: true)
  cursor.rest.get(0) is none | some('.' | ';') or cursor.rest.starts_with(" (")
}

fn other_source(heading: Str, starts_clause: Bool) -> Source? {
  // In the middle of a sentence, "the Privacy Act (1974)" is only prose.
  could_be_prose = heading.count(" ") < 2 or heading.ends_with(" Act")
  if not heading.has(' ') or (could_be_prose and not starts_clause) { return none }
  unsigned(heading)
}

fn unsigned(title: Str) -> Source {
  Source { kind: :other, title, short_name: title.cut_text(", ").0 }
}

// `aside` is a parenthesis that the pinpoint goes before, with its space.
pub data Pinned { title: Str, pin: Text, aside: Str }

// Takes apart "Privacy and Freedom 7", or "The Federalist No. 78, at 465 (Alexander Hamilton)".
// With no date after it, a bare number is as likely to be a year, and stays in the title.
pub fn split_pin(heading: Str, is_dated: Bool) -> Pinned {
  if heading.cut_last_text(" (") is (body, some(rest)) and rest.cut(')') is (inside, some("")) {
    is_author = inside.has(' ') and names.party(inside) == inside
    (title, pin) = pin_at_end(body, may_be_bare: is_dated and is_author)
    if is_author or not pin.is_empty() { return Pinned { title, pin, aside: heading[body.size..] } }
  }

  (title, pin) = pin_at_end(heading, may_be_bare: is_dated)
  Pinned { title, pin, aside: "" }
}

fn pin_at_end(heading: Str, may_be_bare: Bool) -> (Str, Text) {
  // The first number after "in" is where a chapter begins, and so is part of its title.
  var is_chapter_start = heading.contains(", in ")
  for at, byte in heading.bytes {
    if byte != ' ' and byte != ',' { continue }
    var cursor = Cursor { rest: heading[at..] }
    is_announced = cursor.rest.starts_with(", at ") or cursor.rest.starts_with(", p")
    pin = if byte == ',' or cursor.rest.starts_with(" at ") {
      cursor.short_pin()
    } else if heading[..at].ends_with("No.") {
      ""
    } else {
      cursor.skip(" ")
      cursor.division_and_page() else cursor.pages() else ""
    }

    if pin.is_empty() or not cursor.rest.is_empty() { continue }
    if is_chapter_start {
      is_chapter_start = false
    } else if may_be_bare or is_announced or is_division(pin) {
      return (heading[..at], pin)
    }
  }

  (heading, "")
}
