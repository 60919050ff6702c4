// Reads the parenthesis that says which of a case's opinions a reference is to.
import ../rules/source { majority }
import ./cursor { Cursor }
import ./words

// The opinion that's named at the start of `prose`, which follows a reference. An archive link may
// come first, since that's part of a full citation, and so may a word on how the court sat.
pub fn opinion_named(prose: Str) -> Text? {
  var cursor = Cursor { rest: prose }
  while cursor.skip_link() or cursor.skip_any([" (en banc)", " (per curiam)"]) {}
  if not cursor.skip_any([" (", ", ("]) { return none }
  opinion = try first_phrase(cursor.rest)
  if opinion == majority or opinion == "plurality opinion" or has_judge(opinion) {
    opinion
  } else {
    none
  }
}

// What a parenthesis says before any remark, such as "; emphasis added" or ", citing Katz".
fn first_phrase(inside: Str) -> Str? {
  for at, byte in inside.bytes {
    if byte is ')' | ';' | ':' { return inside[..at] }
    if byte == '(' { return inside[..at].trim_end() }
    if byte != ',' { continue }
    next = inside[at + 1..].trim_start().cut_in(ascii_set(" ,;)")).0
    if not is_verb(next) and not fits_judges(next) { return inside[..at] }
  }

  none
}

// "Brandeis, J., dissenting" has a judge's opinion, and "noting that he was dissenting" doesn't.
fn has_judge(phrase: Str) -> Bool {
  parts = phrase.words().list().map(word => word.trim_suffix(","))
  verb = parts.find_where(is_verb) else return false
  judges = if phrase.starts_with("{parts[verb]} opinion of ") { parts[3..] } else { parts[..verb] }
  judges.any(words.is_capitalized) and judges.all(fits_judges)
}

fn is_verb(word: Str) -> Bool { word is "concurring" | "dissenting" }

fn fits_judges(word: Str) -> Bool {
  words.fits_name(word)
    or word is "and" | "joined" | "by" | "with" | "whom" | "join" | "joins" | "in" | "part"
    or word is "opinion" | "specially"
}
