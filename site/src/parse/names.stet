// Looks back from the middle of a citation to find where it begins. Nothing marks that place, so
// it goes by capitals, signals and the ends of sentences. Each function is given the text before
// some point, and returns the end of that text.
import ../rules/source { is_gazette }
import ../rules/text { last_word }
import ./cursor { Cursor }
import ./words

// The run of words at the end of `before` that all fit, back to the start of their clause.
fn run(before: Str, fits: fn(Str) -> Bool) -> Str {
  var start = before.size, end = before.size
  var sentence_start: Int? = none
  while end > 0 {
    from = (before[..end].bytes.find_last(' ') else -1) + 1
    word = before[from..end]
    if is_clause_break(word) { break }
    may_end = end < before.size and not words.is_joiner(first_word(before[start..]))
    opens_with_in = word.ends_with(".") and before[start..].starts_with("In ")
    if may_end and (words.ends_sentence(word) or opens_with_in) { sentence_start = start }

    // A quotation mark that isn't closed by the end is no part of a name.
    if (word.strip_prefix("“") else word.strip_prefix("\"")) is some(bare) and fits(bare) {
      rest = before[end - bare.size..]
      if not rest.contains("”") and not rest.has('"') { return rest }
    }

    // A period among capitals may be an abbreviation that we don't know, so it only counts as the
    // end of a sentence if there's prose before it.
    if not fits(word.trim_prefix("(")) { return before[sentence_start else start..] }
    if word.starts_with("(") and not before[from..].has(')') { return before[from + 1..] }
    (start, end) = (from, max(from - 1, 0))
  }

  before[start..]
}

fn first_word(text: Str) -> Str { text.cut(' ').0 }

// Whether no name reaches back past this word.
fn is_clause_break(word: Str) -> Bool {
  is_punctuation = word is "" | "." | "," | ")" | "—"
  is_punctuation
    or word.ends_with(";")
    or word.ends_with(").")
    or word.ends_with(".”")
    or word.ends_with(".\"")
    or words.is_signal(word)
}

// Drops the words that lead up to a name, as in "According to Professor Westin".
fn without_openers(text: Str) -> Str {
  var rest = text
  while not rest.is_empty()
      and not rest.starts_with("In re ")
      and not rest.starts_with("Justice for ") {
    (word, after) = rest.cut(' ')
    if not words.is_opener(word) and not words.is_small(word) { break }
    rest = after else ""
  }

  rest
}

// An author and a title, a case's name, or anything else that's capitalized as a title is.
pub fn heading(before: Str) -> Str { without_openers(run(before, words.fits_title)) }

// The same, for an article whose title may begin as a sentence does, with "In" or "Judge".
pub fn headline(before: Str) -> Str {
  var rest = run(before, words.fits_title)
  size = without_openers(rest).size
  while rest.size > size and not words.opens_headline(first_word(rest)) {
    rest = rest.cut(' ').1 else ""
  }

  rest
}

// The whole of the last clause, whatever its words are.
pub fn clause(before: Str) -> Str {
  whole = run(before, _ => true)
  var start = 0, at = 0
  for word in whole.split(' ') {
    at += word.size + 1
    if at < whole.size and words.ends_sentence(word) { start = at }
  }

  whole[start..]
}

// The name of one party or person, or of several that are joined by "&".
pub fn party(before: Str) -> Str { last_name_in(run(before, words.fits_name)) }

// The same, with any "for" or "to" that's inside it, as in "Students for Fair Admissions".
pub fn whole_party(before: Str) -> Str {
  name = last_name_in(run(before, word => words.fits_name(word) or words.is_joiner(word)))
  (first, some(rest)) = name.cut(' ') else return name
  if words.leads_in(first, first_word(rest)) { without_openers(rest) } else { name }
}

fn last_name_in(name: Str) -> Str {
  var start = 0, at = 0
  for part in name.split_text(", ") {
    if not words.is_company_ending(part.cut(' ').0) { start = at }
    at += part.size + 2
  }

  // A long word is no abbreviation, so its period ends the sentence before.
  at = 0
  for word in name.split(' ') {
    at += word.size + 1
    if at < name.size and word.size > 7 and words.ends_sentence(word) { start = max(start, at) }
  }

  without_openers(name[start..])
}

pub fn is_case(name: Str) -> Bool { name.contains(" v. ") or name.starts_with("In re ") }

pub fn case_name(before: Str) -> Str {
  versus = heading(before).bytes.find_last_bytes(" v. ") else return whole_party(before)
  plaintiff_end = before.size - heading(before).size + versus
  with_number(before, before[plaintiff_end - whole_party(before[..plaintiff_end]).size..])
}

// `name` ends `before`. A number that runs straight into it is part of it, as in "303 Creative" or
// "18 Pa. Cons. Stat."
pub fn with_number(before: Str, name: Str) -> Str {
  if name.is_empty() { return name }
  before.last_bytes(number_size(before[..before.size - name.size]) + name.size)
}

// How much of the end of `before` is a number and its space. One that's as long as a year is prose,
// and so is one that goes with the word before it, as in "Rule 12".
pub fn number_size(before: Str) -> Int {
  lead = before.strip_suffix(" ") else return 0
  number = last_word(lead).trim_prefix("(")
  if number.size > 3 or number.parse_digits(10) is none { return 0 }
  word = last_word(lead[..lead.size - number.size].trim_end())
  is_label = words.is_capitalized(word) and word.bytes.last() is some('a'..='z')
  if is_label and not words.is_signal(word) and not words.is_opener(word) {
    0
  } else {
    number.size + 1
  }
}

// Cuts off the section that an act has just before its `volume`, if it has one.
pub fn cut_section(before: Str, volume: Str) -> (Str, Text) {
  if not is_gazette(volume) { return (before, "") }
  lead = before[..before.bytes.find_last_bytes("§") else before.size].trim_suffix("§")
  var cursor = Cursor { rest: before[lead.size..] }
  section = cursor.division_and_page() else return (before, "")
  if not cursor.rest.is_empty() { return (before, "") }
  named = lead.strip_suffix(", ") else lead.trim_suffix(" ")
  if named.cut_last_text(", tit. ") is (act, some(title)) and not title.has(' ') {
    return (act, "tit. {title}, {section}")
  }

  (named, section)
}

// How much of the end of `whole` is a name and its section, if `named` is what came before that.
pub fn size_with_section(whole: Str, named: Str, name: Str) -> Int {
  section = whole[named.size..]
  if name.is_empty() {
    section.trim_start_chars(ascii_set(", ")).size
  } else {
    name.size + section.size
  }
}

// The name of a set of rules, such as "Fed. R. Civ. P." or "9th Cir. R.". `before` ends with the
// space before a rule's number, which is left out.
pub fn rule_set(before: Str) -> Str? {
  (head, some(subject)) = before.cut_last_text(" R. ") else return none
  is_federal = last_word(head).trim_prefix("(") == "Fed."
  is_subject = subject.count(" ") <= 3
    and subject.words()
      .list()
      .all(it => words.is_capitalized(it) and (is_federal or it.ends_with(".")))
  if not is_subject { return none }

  // After an initial or a first name, "R." is another initial.
  owner = if is_federal { "Fed." } else { party(head) }
  is_owner = owner.has('.') or owner.contains("Rules") or words.is_government(owner)
  if not is_owner or last_word(owner).size <= 2 { return none }

  var start = head.size - owner.size
  circuit = last_word(head[..start].trim_end())
  if owner.starts_with("Cir.") and circuit.get(0) is some('0'..='9') { start -= circuit.size + 1 }
  before[start..before.size - 1]
}

pub data Work { author: Str, title: Str }

// Splits "Alan F. Westin, Privacy and Freedom", leaving out any prose before the author.
pub fn work(text: Str) -> Work? {
  (first, some(rest)) = text.cut_text(", ") else return none
  author = with_volume(first, party(first))
  is_prose = not author.has(' ') and author is not "Note" | "Comment"
  if is_prose and work(rest) is some(later) and later.author.has(' ') { return later }
  if author.is_empty() { return none }

  end = first.size + coauthors_size(rest)
  Work { author: text[first.size - author.size..end], title: text[end + 2..] }
}

// Whether what `work` took for an author is only the end of a title, as in "Court Rules on Phones,
// N.Y. Times", and doesn't follow prose, as in "Quoted in Alan Westin, Privacy". A signed article
// has its title and then its periodical, and prose has few capitals.
pub fn is_unsigned(text: Str, work: Work, is_periodical: Bool) -> Bool {
  named = text[..text.size - work.title.size - 2]
  leading = named[..named.size - work.author.size]
  if leading.is_empty() { return false }
  if whole_party(named).size > work.author.size { return true }

  has_capitals = leading.words().list().count(words.is_capitalized) > 1
  is_one_word = not work.author.has(' ')
  if not is_periodical { return has_capitals and is_one_word }
  is_place_only = not work.title.has(',') and not work.title.words().list().any(words.is_small)
  has_capitals or is_one_word or is_place_only or words.is_small(first_word(leading).lower_ascii())
}

// A treatise's volume is written before its author, as in "4 William Blackstone".
fn with_volume(text: Str, author: Str) -> Str {
  if text[..text.size - author.size].trim().parse_digits(10) is none { author } else { text }
}

// How much of what follows the first author is more authors, such as ", Jr." or ", A. Bo & C. Do".
fn coauthors_size(rest: Str) -> Int {
  var size = 0, at = 0
  parts = rest.split_text(", ")
  for part in parts[..parts.size - 1] {
    if party(part) != part { break }
    at += part.size + 2
    if words.is_company_ending(part.cut(' ').0) or is_pair_of_people(part) { size = at }
  }

  size
}

fn is_pair_of_people(text: Str) -> Bool {
  text.cut_text(" & ") is (first, some(second)) and first.has(' ') and second.has(' ')
}

// "Warren & Brandeis" for two authors, and "Hart et al." for more.
pub fn surnames(authors: Str) -> Text {
  (listed, more) = authors.cut_text(" et al")
  people = listed.replace(" & ", ", ")
    .split_text(", ")
    .filter(person => not words.is_company_ending(person))
    .map(person => Text(last_word(person)))
  first = people.first() else return authors
  if more is not none or people.size > 2 { "{first} et al." } else { people.join(" & ") }
}

// A case goes by its first party, unless that's a government, which is a party to too many.
pub fn party_to_cite(case: Str) -> Text {
  (first, second) = case.trim_prefix("In re ").trim_prefix("Ex parte ").cut_text(" v. ")
  chosen = if words.is_government(first) { second else first } else { first }
  chosen.cut(',').0
}
