// Reads the parenthesis that says which of a case's opinions a reference is to.
import ../rules/source { majority }
import ./cursor { Cursor }
import ./words

// The opinion that's named at the start of `prose`, which follows a reference.
pub fn opinion_named(prose: Str) -> Text? {
  phrase = try opening_phrase(prose)
  if phrase.equals_no_case_ascii("opinion of the court") { return majority }
  if says_which_side(phrase) or says_whose(phrase) { phrase } else { none }
}

// The same, after a reference that's stored with the `meant` opinion. An older page passed over
// "(opinion of …)", and what it saved isn't read again, so one that disagrees is still passed over.
pub fn opinion_beside(prose: Str, meant: Str) -> Text? {
  named = try opinion_named(prose)
  if named == meant or says_which_side(try opening_phrase(prose)) { named } else { none }
}

// The start of the parenthesis that opens `prose`. An archive link may come first, since that's
// part of a full citation, and so may a word on how the court sat.
fn opening_phrase(prose: Str) -> Str? {
  var cursor = Cursor { rest: prose }
  while cursor.skip_link() or cursor.skip_any([" (en banc)", " (per curiam)"]) {}
  if not cursor.skip_any([" (", ", ("]) { return none }
  first_phrase(cursor.rest)
}

fn says_which_side(phrase: Str) -> Bool {
  phrase == majority or phrase == "plurality opinion" or has_judge(phrase)
}

// "Opinion of" names judges if it goes on to a judge's title, or to nothing but surnames. So it
// doesn't in "opinion of the Attorney General".
fn says_whose(phrase: Str) -> Bool {
  rest = phrase.trim_prefix("joint ").strip_prefix("opinion of ") else return false
  parts = rest.words().list().map(word => word.trim_suffix(","))
  names = parts[..parts.find_where(word => not fits_judges(word)) else parts.size]
  if names.find_where(is_judges_title) is some(at) { return names.get(at - 1) != "of" }
  rest
    .replace(", and ", ", ")
    .replace(" and ", ", ")
    .replace(" & ", ", ")
    .split_text(", ")
    .all(name => words.is_capitalized(name) and not name.has(' '))
}

fn is_judges_title(word: Str) -> Bool {
  word.ends_with("J.") or word is "Justice" | "Justices" | "Judge" | "Judges" | "Lord"
}

// What a parenthesis says before any remark, such as "; emphasis added" or ", citing Katz".
fn first_phrase(inside: Str) -> Str? {
  for at, byte in inside.bytes {
    if byte is ')' | ';' | ':' { return inside[..at] }
    if byte == '(' { return inside[..at].trim_end() }
    if byte != ',' { continue }
    next = inside[at + 1..].trim_start().cut_in(ascii_set(" ,;)")).0
    if not is_verb(next) and not fits_judges(next) { return inside[..at] }
  }

  none
}

// "Brandeis, J., dissenting" has a judge's opinion, and "noting that he was dissenting" doesn't.
fn has_judge(phrase: Str) -> Bool {
  parts = phrase.words().list().map(word => word.trim_suffix(","))
  verb = parts.find_where(is_verb) else return false
  judges = if phrase.starts_with("{parts[verb]} opinion of ") { parts[3..] } else { parts[..verb] }
  judges.any(words.is_capitalized) and judges.all(fits_judges)
}

fn is_verb(word: Str) -> Bool { word is "concurring" | "dissenting" }

fn fits_judges(word: Str) -> Bool {
  words.fits_name(word)
    or word is "and" | "joined" | "by" | "with" | "whom" | "join" | "joins" | "in" | "part"
    or word is "opinion" | "specially"
}
