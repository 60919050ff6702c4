// Finds every reference in the text of one note.
import ../rules/source { Source }
import ../rules/text { last_word }
import ./flags { is_flagged, opening_flag, unflagged }
import ./found { Found, Mention }
import ./full { find_full }
import ./history { history_end, with_history }
import ./loose { loose_citations }
import ./opinions { opinion_named }
import ./quotations { Quotation, is_quoted, quotation_at, quotations_in }
import ./quoted { is_articles_title, minding_quotations }
import ./shorthand { bare_notes, find_short }
import ./span { Span }
import ./unread { unread_sources }

// What's `settled` is in order, and is taken as it's given. Only the text between is read.
pub fn scan(text: Str, known: [Source], settled: [Found] = []) -> List<Found> {
  var all = scan_between(text, known, settled.map(found => found.span()))
  all.extend(settled)
  all.sort_by(found => found.from)
  for i in 0..all.size {
    prose = text[all[i].to..all.get(i + 1)?.from else text.size]
    if all[i].opinion is none { all[i].opinion = opinion_named(prose) }
  }

  all
}

// What's found apart from the references that have `taken` these stretches, which are in order.
// The unread words come last.
pub fn scan_between(text: Str, known: [Source], taken: [Span]) -> List<Found> {
  quotations = quotations_in(text)
  (cited, histories) = read_citations(text, quotations, known, taken)

  // What's in a quotation is the quoted writer's, unless we've flagged it.
  var all = List<Found>(), quoted = List<Span>(), spans = taken.list()
  for i, found in cited {
    if is_flagged(text[found.from..]) or not is_quoted(found.span(), quotations) {
      all.push(found)
      spans.push(found.span())
    } else {
      // Bare shorthand is listed with its period, unless the next citation has taken that.
      has_period = text[found.to] == '.' and cited.get(i + 1)?.from != found.to
      to = if has_period { found.from + with_period(found.span().of(text)).size } else { found.to }
      quoted.push(Span { from: found.from, to })
    }
  }

  spans.sort_by(span => span.from)
  for span in unread_sources(text, spans, histories, quoted: quoted) {
    all.push(Found { mention: :unread, from: span.from, to: span.to })
  }

  all
}

// Bare shorthand leaves its period to the sentence, but doesn't read well without one.
pub fn with_period(written: Str) -> Text {
  if last_word(written) is "Id" | "id" | "Ibid" | "ibid" | "cit" { "{written}." } else { written }
}

// Every citation and all the shorthand in this text, quoted or not.
pub fn citations_in(text: Str) -> List<Found> {
  read_citations(text, quotations_in(text), [], []).0
}

// The same apart from what's `taken`, with the later histories that are no part of any.
fn read_citations(
  text: Str,
  quotations: [Quotation],
  known: [Source],
  taken: [Span],
) -> (List<Found>, List<Span>) {
  var all = List<Found>(), histories = List<Span>(), done = 0, ahead = taken
  for at in 0..text.size {
    end = ahead.first()?.from else text.size
    if at < done or not (at == end or starts_word(text, at, quotations)) { continue }

    // History that's no part of a full citation stays where it is, as prose.
    if history_end(text[..end], done, at) is some(to) {
      all.extend(loose_citations(text, done, at, quotations))
      joint = text[..at].trim_end_chars(ascii_set(" ,;")).size
      histories.push(Span { from: max(done, joint), to })
      done = to
      continue
    }

    if at == end {
      all.extend(loose_citations(text, done, at, quotations))
      (done, ahead) = (ahead[0].to, ahead[1..])
      continue
    }

    found = citation_at(text, quotations, known, Span { from: done, to: end }, at) else continue
    all.extend(loose_citations(text, done, found.from, quotations))
    all.push(found)
    done = found.to
  }

  (all + loose_citations(text, done, text.size, quotations), histories)
}

// A single quotation mark only counts inside double ones, where what it opens is just listed.
fn starts_word(text: Str, at: Int, quotations: [Quotation]) -> Bool {
  if at == 0 or text[at - 1] is ' ' | '(' | '[' | '"' { return true }
  if not text.is_boundary(at) { return false }
  before = text[..at]
  if before.ends_with("—") or before.ends_with("“") { return true }
  (before.ends_with("‘") or before.ends_with("'")) and quotation_at(at, quotations) is not none
}

// The reference whose telltale part is at `at`, as far as these `limits` and the quotations allow.
fn citation_at(
  text: Str,
  quotations: [Quotation],
  known: [Source],
  limits: Span,
  at: Int,
) -> Found? {
  found =
    try minding_quotations(text, quotations, limits, at, reach => find(text, reach, at, known))
  quoted = quotation_at(at, quotations)?.whole else return found
  is_title = is_articles_title(quoted, text, limits, next => find(text, limits, next, []))
  if is_title { none } else { found }
}

// The same, with no thought for quotations.
fn find(text: Str, limits: Span, at: Int, known: [Source]) -> Found? {
  (before, rest) = (text[limits.from..at], text[at..limits.to])
  if opening_flag(rest) is some(flag) {
    return Found { mention: :queried(pin_of(unflagged(flag))), from: at, to: at + flag.size }
  }

  if (find_short(before, rest, known) else bare_notes(text[..at], rest)) is some(short) {
    mention: Mention = match short.shorthand {
      :form(form) => :short(form)
      :notes(numbers) => :notes(numbers)
      :elsewhere(pin) => :queried(pin)
    }

    return Found { mention, from: at - short.lead, to: at + short.size }
  }

  full = with_history(try find_full(before, rest), rest)
  Found { mention: :full(full.source, full.pin), from: at - full.lead, to: at + full.size }
}

fn pin_of(written: Str) -> Text {
  match scan(written, []).first()?.mention {
    some(:short(form)) => form.pin()
    some(:queried(pin)) | some(:full(_, pin)) => pin
    else => ""
  }
}
