// Reads whole clauses that are citations in no form that we know. A newspaper is one. They count as
// sources, or an id. after one would be traced to something else.
import ../rules/addresses { has_scheme }
import ../rules/library { section_of }
import ../rules/source { Source, is_division }
import ../rules/text { last_word }
import ./cursor { Cursor, is_year }
import ./found { Found, Mention }
import ./full { Pinned, add_to_ending, authored, split_pin }
import ./names
import ./quotations { Quotation, quotation_at }
import ./quoted { minding_quotations }
import ./span { Span }
import ./words

// Those between these two bytes, where no other reference is.
pub fn loose_citations(text: Str, from: Int, to: Int, quotations: [Quotation]) -> List<Found> {
  var all = List<Found>(), done = from + (if from == 0 { 0 } else { links_size(text[from..to]) })
  for end in copy done..=to {
    quoted = quotation_at(end, quotations)?.inside
    if not clause_ends_at(text[..quoted?.to else text.size], end) { continue }
    all.push(
      minding_quotations(text, quotations, Span { from: done, to: end }, end, reach => {
        // A phrase that's quoted by itself, such as “Privacy Act of 1974”, is no sentence.
        is_phrase = quoted is some(it) and it.from == reach.from and it.to <= end + 1
        loose_citation(reach.of(text), end, is_phrase)
      }) else continue
    )
    done = end
  }

  all
}

// The citation that ends `before`, which ends at this byte.
fn loose_citation(before: Str, end: Int, is_phrase: Bool) -> Found? {
  clause = names.heading(before)
  lead = before[..before.size - clause.size]
  if lead.ends_with(", ") and not words.is_signal(last_word(lead.trim_end())) { return none }
  is_whole = clause == names.clause(before) and not (is_phrase and clause == before)
  Found { mention: try loose_mention(clause, is_whole), from: end - clause.size, to: end }
}

// How much of the text after a citation is archive links, and any parentheses before them.
fn links_size(text: Str) -> Int {
  var cursor = Cursor { rest: text }, size = 0
  loop {
    if cursor.skip_link() {
      size = text.size - cursor.rest.size
    } else if cursor.rest.starts_with(" (") or cursor.rest.starts_with(")") {
      cursor.rest = cursor.rest.cut(')').1 else return size
    } else {
      return size
    }
  }
}

fn loose_mention(clause: Str, is_whole: Bool) -> Mention? {
  // "See § 1983" doesn't say of what, so the editor is asked.
  var cursor = Cursor { rest: clause }
  if is_whole and cursor.division_and_page() is some(pin) and cursor.rest.is_empty() {
    return :queried(pin)
  }

  if not reads_as_citation(clause) or not (is_whole or is_unmistakable(clause)) { return none }
  end = additions_start(clause)
  Pinned { title, pin, aside } = split_pin(clause[..end], is_dated: false)
  var source = Source { ..loose_source(title), ending: aside }
  add_to_ending(edit source, clause[end..])

  // "I.R.C. § 61" is a section of some code, and so is an authority of its own.
  is_code = source.author.is_empty() and aside.is_empty() and not source.ends_with_number()
  if is_code and is_division(pin) and not pin.contains(", at ") { source.start = section_of(pin) }
  :full(source, pin)
}

// A web address may be all that a source has, so it stays in the title unless a pinpoint has ended
// that.
fn additions_start(clause: Str) -> Int {
  for at, byte in clause.bytes {
    if byte != ' ' and byte != ',' { continue }
    var cursor = Cursor { rest: clause[at..] }
    is_bracket = cursor.rest.trim_prefix(",").starts_with(" [")
    if cursor.additions(goes_by_address: true).is_empty() or not cursor.rest.is_empty() { continue }
    if is_bracket or not split_pin(clause[..at], is_dated: false).pin.is_empty() { return at }
  }

  clause.size
}

fn loose_source(text: Str) -> Source {
  if text.starts_with("Fed. R. ") { return Source { kind: :statute, title: text } }
  if names.work(text) is some(work) and work.author.has(' ') and text.starts_with(work.author) {
    return authored(:other, work)
  }

  Source { kind: :other, title: text }
}

// Whether a clause ends just before this byte.
fn clause_ends_at(text: Str, at: Int) -> Bool {
  if at == text.size { return not text.ends_with(".") }
  if text[at] == ';' { return true }
  if text[at] != '.' { return false }
  at + 1 == text.size or (text[at + 1] == ' ' and words.ends_sentence(last_word(text[..at + 1])))
}

fn reads_as_citation(clause: Str) -> Bool {
  parts = clause.words().list()
  has_mark =
    parts.any(word => word is "§" | "No." | "R." or is_year(word.trim_chars(ascii_set("[],"))))
  has_scheme(clause) or (parts.size >= 3 and has_mark and not says_when(parts))
}

// Whether these words lead up to a date as prose does, with no author: "Repealed in May 1986".
fn says_when(parts: [Str]) -> Bool {
  at = parts.find_where(word => word is "in" | "on" | "after" | "before") else return false
  not parts[..at].any(word => word.has(',') or word.has('.'))
    and parts[at + 1..].all(word => words.is_month(word) or word[0].is_digit())
}

// Whether the end of a sentence is a citation even though prose leads up to it.
fn is_unmistakable(clause: Str) -> Bool {
  source = loose_source(clause)
  is_signed = not source.author.is_empty() and clause.count(", ") >= 3
  is_numbered_paper =
    clause.contains(" No. ") and not split_pin(clause, is_dated: false).aside.is_empty()
  is_signed or is_numbered_paper or source.kind == :statute or has_scheme(clause)
}
