// Recognizes a case's later history: words such as "cert. denied," and then a citation that has no
// name and no pinpoint.
import ./cursor { Cursor }
import ./full { Full, is_case_reporter, parallel_reports, take_short_name }
import ./names
import ./words

// A full citation, with any history that directly follows it. `rest` is the text that it's found
// in.
pub fn with_history(take full: Full, rest: Str) -> Full {
  // "Doe, 910 F.2d 200" is shorthand, though it's read as a full citation.
  is_whole = full.source.has_date() or names.is_case(full.source.title)
  if full.source.kind != :case or not is_whole { return full }

  var cursor = Cursor { rest: rest[full.size..] }
  start = cursor
  loop {
    var ahead = cursor
    if not (ahead.skip_any([", ", "; ", " "]) and skip_history(edit ahead)) { break }
    take_short_name(edit full.source, ahead.additions())
    cursor = ahead
  }

  full.source.history = cursor.since(start)
  full.size += full.source.history.size
  full
}

// Where history that begins at this byte ends, if it's joined to what comes before. The last
// reference ended at `done`.
pub fn history_end(text: Str, done: Int, at: Int) -> Int? {
  lead = text[..at].trim_end_chars(ascii_set(" (")).trim_suffix(".")
  is_joined = lead.bytes.last() is some(',' | ';' | ')' | ']') or (done > 0 and lead.size <= done)
  var cursor = Cursor { rest: text[at..] }
  if is_joined and skip_history(edit cursor) { text.size - cursor.rest.size } else { none }
}

fn skip_history(edit cursor: Cursor) -> Bool {
  var ahead = copy cursor
  ahead.skip("and ")
  if not words.opens_history(ahead.rest.cut(' ').0) { return false }
  if not (skip_outcome(edit ahead) and skip_report(edit ahead)) { return false }
  cursor.rest = ahead.rest
  true
}

// Skips "aff'd in part, rev'd on other grounds, " or "overruled by ".
fn skip_outcome(edit cursor: Cursor) -> Bool {
  var said = List<Str>()
  while not cursor.rest.starts_with("No. ") and cursor.rest.get(0) is not some('0'..='9') {
    (word, some(rest)) = cursor.rest.cut(' ') else return false
    is_plain = word.get(0) is some('a'..='z') or word is "&" | "Court," or said.is_empty()
    if not is_plain or word.ends_with(";") or words.is_signal(word) { return false }
    said.push(word)
    cursor.rest = rest
  }

  last = said.last() else return false
  said.any(words.is_outcome) and (last.ends_with(",") or last == "by" or words.is_outcome(last))
}

// Skips "500 U.S. 901 (1991)", "603 U.S. ___ (2024)" or "No. 90-1 (U.S. 1991)".
fn skip_report(edit cursor: Cursor) -> Bool {
  if cursor.skip("No. ") {
    cursor.skip(cursor.rest.cut(' ').0.trim_suffix(","))
    if not cursor.skip(", ") { return cursor.date() is not none }
  }

  volume = cursor.volume() else return false
  if not is_case_reporter(volume) or not cursor.skip(" ") { return false }
  if cursor.number() is none {
    if not cursor.skip("_") { return false }
    while cursor.skip("_") {}
  }

  if not cursor.short_pin().is_empty() { return false }
  _ = parallel_reports(edit cursor)
  is_dated = cursor.date() is not none
  _ = cursor.docket()
  is_dated or volume.has('.')
}
