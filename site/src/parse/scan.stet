// Finds every reference in the text of one note.
import ../rules/library { section_of }
import ../rules/reading { Form }
import ../rules/source { Source, is_division }
import ../rules/text { last_word }
import ./cursor { Cursor, is_year }
import ./full { Pinned, add_to_ending, authored, find_full, split_pin }
import ./history { history_end, with_history }
import ./names
import ./opinions { opinion_named }
import ./quotations { Quotation, is_quoted, quotations_in }
import ./shorthand { bare_notes, find_short }
import ./span { Span }
import ./unread { unread_sources }
import ./words

// A reference that's still in doubt is written between these, so that nobody takes it as settled.
pub const query_opening = "[query: "
pub const query_closing = "]"

pub type Mention =
  | full(source: Source, pin: Text)
  | short(Form)
  | notes(List<Int>)
  | queried(pin: Text)
  | unread

// A mention, the bytes of the note that it takes up, and the opinion that's named for it.
pub data Found { mention: Mention, from: Int, to: Int, opinion: Text? = none }

pub fn Found.span(self) -> Span { Span { from: @from, to: @to } }

// What's `settled` is in order, and is taken as it's given. Only the text between is read.
pub fn scan(text: Str, known: [Source], settled: [Found] = []) -> List<Found> {
  quotations = quotations_in(text)
  (cited, histories) = read_citations(text, quotations, known, settled)

  // What's in a quotation is the quoted writer's, unless the editor has marked it or we've flagged
  // it.
  var all = List<Found>(), quoted = List<Span>()
  for found in cited {
    is_ours =
      settled.any(it => it.from == found.from) or text[found.from..].starts_with(query_opening)
    if is_ours or not is_quoted(found.span(), quotations) {
      all.push(found)
    } else {
      size = with_period(found.span().of(text)).size
      quoted.push(Span {
        from: found.from,
        to: if text[found.to] == '.' { found.from + size } else { found.to },
      })
    }
  }

  unread = unread_sources(text, all.map(found => found.span()), histories, quoted: quoted)
  all.extend(unread.map(span => Found { mention: :unread, from: span.from, to: span.to }))
  all.sort_by(found => found.from)
  for i in 0..all.size {
    prose = text[all[i].to..all.get(i + 1)?.from else text.size]
    if all[i].opinion is none { all[i].opinion = opinion_named(prose) }
  }

  all
}

// Bare shorthand leaves its period to the sentence, but doesn't read well without one.
pub fn with_period(written: Str) -> Text {
  if last_word(written) is "Id" | "id" | "Ibid" | "ibid" | "cit" { "{written}." } else { written }
}

// Every citation and all the shorthand in this text, quoted or not.
pub fn citations_in(text: Str) -> List<Found> {
  read_citations(text, quotations_in(text), [], []).0
}

// The same, with the later histories that are no part of any.
fn read_citations(
  text: Str,
  quotations: [Quotation],
  known: [Source],
  settled: [Found],
) -> (List<Found>, List<Span>) {
  var all = List<Found>(), histories = List<Span>(), done = 0, ahead = settled
  for at in 0..text.size {
    end = ahead.first()?.from else text.size
    if at < done or not (at == end or starts_word(text, at, quotations)) { continue }

    // History that's no part of a full citation stays where it is, as prose.
    if history_end(text[..end], done, at) is some(to) {
      all.extend(loose_citations(text, done, at, quotations))
      joint = text[..at].trim_end_chars(ascii_set(" ,;")).size
      histories.push(Span { from: max(done, joint), to })
      done = to
      continue
    }

    found = if at == end {
      ahead[0]
    } else {
      minding_quotations(
        text,
        quotations,
        Span { from: done, to: end },
        at,
        reach => find(text[..reach.to], reach.from, at, known),
      ) else continue
    }

    if at == end {
      ahead = ahead[1..]
    } else if quotation_at(at, quotations) is some(it)
        and is_articles_title(it.whole, text[..end], done) {
      continue
    }

    all.extend(loose_citations(text, done, found.from, quotations))
    all.push(found)
    done = found.to
  }

  (all + loose_citations(text, done, text.size, quotations), histories)
}

// A single quotation mark only counts inside double ones, where what it opens is just listed.
fn starts_word(text: Str, at: Int, quotations: [Quotation]) -> Bool {
  if at == 0 or text[at - 1] is ' ' | '(' | '[' | '"' { return true }
  if not text.is_boundary(at) { return false }
  before = text[..at]
  if before.ends_with("—") or before.ends_with("“") { return true }
  (before.ends_with("‘") or before.ends_with("'")) and quotation_at(at, quotations) is not none
}

// What's found at this byte, within as much of the `limits` as the quotations leave it. A citation
// is inside one, or has one in its title, or else takes none of its words.
fn minding_quotations(
  text: Str,
  quotations: [Quotation],
  limits: Span,
  at: Int,
  find_within: fn(Span) -> Found?,
) -> Found? {
  var reach = limits
  if quotation_at(at, quotations)?.inside is some(inside) {
    return find_within(Span { from: max(reach.from, inside.from), to: min(reach.to, inside.to) })
  }

  loop {
    found = try find_within(reach)
    taken = quotations.first_where(
      it => it.whole.overlaps(found.span()) and not is_in_title(it.whole, found, text)
    ) else return found
    if taken.whole.to <= at { reach.from = taken.whole.to } else { reach.to = taken.whole.from }
  }
}

fn quotation_at(at: Int, quotations: [Quotation]) -> Quotation? {
  quotations.first_where(it => it.inside.from <= at <= it.inside.to)
}

// What an article's title cites is only part of that title.
fn is_articles_title(quoted: Span, text: Str, done: Int) -> Bool {
  if quoted.from < done or quoted.to > text.size { return false }
  at = text.size - text[quoted.to..].trim_prefix(",").trim_prefix(" ").size
  find(text, done, at, []) is some(found)
    and found.mention is :full(source, _)
    and source.kind == :article
    and found.span().holds(quoted)
}

// A quotation isn't part of a citation if it's all there is, or a last parenthesis, or if it only
// leads up to a name.
fn is_in_title(quoted: Span, found: Found, text: Str) -> Bool {
  if not found.span().holds(quoted) { return false }
  rest = text[quoted.to..found.to]
  if rest == ")" and text[..quoted.from].ends_with("(") { return false }
  if quoted.from > found.from { return true }
  is_unsigned =
    found.mention is :full(source, _) and source.kind != :case and source.author.is_empty()
  not rest.is_empty() and (is_unsigned or not words.is_capitalized(rest.trim_prefix(" ")))
}

// The reference whose telltale part is at `at`. It doesn't reach back past `done`.
fn find(text: Str, done: Int, at: Int, known: [Source]) -> Found? {
  (before, rest) = (text[done..at], text[at..])
  if rest.starts_with(query_opening) and bracket_end(rest) is some(end) {
    pin = pin_of(rest[query_opening.size..end])
    return Found { mention: :queried(pin), from: at, to: at + end + query_closing.size }
  }

  if (find_short(before, rest, known) else bare_notes(text[..at], rest)) is some(short) {
    mention: Mention = match short.shorthand {
      :form(form) => :short(form)
      :notes(numbers) => :notes(numbers)
      :elsewhere(pin) => :queried(pin)
    }

    return Found { mention, from: at - short.lead, to: at + short.size }
  }

  full = with_history(try find_full(before, rest), rest)
  Found { mention: :full(full.source, full.pin), from: at - full.lead, to: at + full.size }
}

// Where the bracket that opens `text` is closed. A pinpoint may have brackets of its own.
fn bracket_end(text: Str) -> Int? {
  var depth = 0
  for at, byte in text.bytes {
    if byte == '[' { depth += 1 }
    if byte == ']' { depth -= 1 }
    if depth == 0 { return at }
  }

  none
}

fn pin_of(written: Str) -> Text {
  match scan(written, []).first()?.mention {
    some(:short(form)) => form.pin()
    some(:queried(pin)) | some(:full(_, pin)) => pin
    else => ""
  }
}

// Whole clauses between the other references that read as citations, in no form that we know. A
// newspaper is one. They count as sources, or an id. after one would be traced to something else.
fn loose_citations(text: Str, from: Int, to: Int, quotations: [Quotation]) -> List<Found> {
  var all = List<Found>(), done = from + (if from == 0 { 0 } else { links_size(text[from..to]) })
  for end in copy done..=to {
    quoted = quotation_at(end, quotations)?.inside
    if not clause_ends_at(text[..quoted?.to else text.size], end) { continue }
    all.push(
      minding_quotations(text, quotations, Span { from: done, to: end }, end, reach => {
        // A phrase that's quoted by itself, such as “Privacy Act of 1974”, is no sentence.
        is_phrase = quoted is some(it) and it.from == reach.from and it.to <= end + 1
        loose_citation(reach.of(text), end, is_phrase)
      }) else continue
    )
    done = end
  }

  all
}

// The citation that ends `before`, which ends at this byte.
fn loose_citation(before: Str, end: Int, is_phrase: Bool) -> Found? {
  clause = names.heading(before)
  lead = before[..before.size - clause.size]
  if lead.ends_with(", ") and not words.is_signal(last_word(lead.trim_end())) { return none }
  is_whole = clause == names.clause(before) and not (is_phrase and clause == before)
  Found { mention: try loose_mention(clause, is_whole), from: end - clause.size, to: end }
}

// How much of the text after a citation is archive links, and any parentheses before them.
fn links_size(text: Str) -> Int {
  var cursor = Cursor { rest: text }, size = 0
  loop {
    if cursor.skip_link() {
      size = text.size - cursor.rest.size
    } else if cursor.rest.starts_with(" (") or cursor.rest.starts_with(")") {
      cursor.rest = cursor.rest.cut(')').1 else return size
    } else {
      return size
    }
  }
}

fn loose_mention(clause: Str, is_whole: Bool) -> Mention? {
  // "See § 1983" doesn't say of what, so the editor is asked.
  var cursor = Cursor { rest: clause }
  if is_whole and cursor.division_and_page() is some(pin) and cursor.rest.is_empty() {
    return :queried(pin)
  }

  if not reads_as_citation(clause) or not (is_whole or is_unmistakable(clause)) { return none }
  end = additions_start(clause)
  Pinned { title, pin, aside } = split_pin(clause[..end], is_dated: false)
  var source = Source { ..loose_source(title), ending: aside }
  add_to_ending(edit source, clause[end..])

  // "I.R.C. § 61" is a section of some code, and so is an authority of its own.
  is_code = source.author.is_empty() and aside.is_empty() and not source.ends_with_number()
  if is_code and is_division(pin) and not pin.contains(", at ") { source.start = section_of(pin) }
  :full(source, pin)
}

// A web address may be all that a source has, so it stays in the title unless a pinpoint has ended
// that.
fn additions_start(clause: Str) -> Int {
  for at, byte in clause.bytes {
    if byte != ' ' and byte != ',' { continue }
    var cursor = Cursor { rest: clause[at..] }
    is_bracket = cursor.rest.trim_prefix(",").starts_with(" [")
    if cursor.additions(goes_by_address: true).is_empty() or not cursor.rest.is_empty() { continue }
    if is_bracket or not split_pin(clause[..at], is_dated: false).pin.is_empty() { return at }
  }

  clause.size
}

fn loose_source(text: Str) -> Source {
  if text.starts_with("Fed. R. ") { return Source { kind: :statute, title: text } }
  if names.work(text) is some(work) and work.author.has(' ') and text.starts_with(work.author) {
    return authored(:other, work)
  }

  Source { kind: :other, title: text }
}

// Whether a clause ends just before this byte.
fn clause_ends_at(text: Str, at: Int) -> Bool {
  if at == text.size { return not text.ends_with(".") }
  if text[at] == ';' { return true }
  if text[at] != '.' { return false }
  at + 1 == text.size or (text[at + 1] == ' ' and words.ends_sentence(last_word(text[..at + 1])))
}

fn reads_as_citation(clause: Str) -> Bool {
  parts = clause.words().list()
  has_mark =
    parts.any(word => word is "§" | "No." | "R." or is_year(word.trim_chars(ascii_set("[],"))))
  clause.contains("http") or (parts.size >= 3 and has_mark and not says_when(parts))
}

// Whether these words lead up to a date as prose does, with no author: "Repealed in May 1986".
fn says_when(parts: [Str]) -> Bool {
  at = parts.find_where(word => word is "in" | "on" | "after" | "before") else return false
  not parts[..at].any(word => word.has(',') or word.has('.'))
    and parts[at + 1..].all(word => words.is_month(word) or word[0].is_digit())
}

// Whether the end of a sentence is a citation even though prose leads up to it.
fn is_unmistakable(clause: Str) -> Bool {
  source = loose_source(clause)
  is_signed = not source.author.is_empty() and clause.count(", ") >= 3
  is_numbered_paper =
    clause.contains(" No. ") and not split_pin(clause, is_dated: false).aside.is_empty()
  is_signed or is_numbered_paper or source.kind == :statute or clause.contains("http")
}
