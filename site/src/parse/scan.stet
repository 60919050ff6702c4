// Finds every reference in the text of one note.
import ../rules/source { Source }
import ../rules/text { last_word }
import ./flags { is_flagged, opening_flag, unflagged }
import ./found { Found, Mention }
import ./full { find_full }
import ./history { history_end, with_history }
import ./loose { loose_citations }
import ./opinions { opinion_named }
import ./quotations { Quotation, is_quoted, quotation_at, quotations_in }
import ./quoted { is_articles_title, minding_quotations }
import ./shorthand { bare_notes, find_short }
import ./span { Span }
import ./unread { unread_sources }

// What's `settled` is in order, and is taken as it's given. Only the text between is read.
pub fn scan(text: Str, known: [Source], settled: [Found] = []) -> List<Found> {
  quotations = quotations_in(text)
  (cited, histories) = read_citations(text, quotations, known, settled)

  // What's in a quotation is the quoted writer's, unless the editor has marked it or we've flagged
  // it.
  var all = List<Found>(), quoted = List<Span>()
  for found in cited {
    is_ours = settled.any(it => it.from == found.from) or is_flagged(text[found.from..])
    if is_ours or not is_quoted(found.span(), quotations) {
      all.push(found)
    } else {
      size = with_period(found.span().of(text)).size
      quoted.push(Span {
        from: found.from,
        to: if text[found.to] == '.' { found.from + size } else { found.to },
      })
    }
  }

  unread = unread_sources(text, all.map(found => found.span()), histories, quoted: quoted)
  all.extend(unread.map(span => Found { mention: :unread, from: span.from, to: span.to }))
  all.sort_by(found => found.from)
  for i in 0..all.size {
    prose = text[all[i].to..all.get(i + 1)?.from else text.size]
    if all[i].opinion is none { all[i].opinion = opinion_named(prose) }
  }

  all
}

// Bare shorthand leaves its period to the sentence, but doesn't read well without one.
pub fn with_period(written: Str) -> Text {
  if last_word(written) is "Id" | "id" | "Ibid" | "ibid" | "cit" { "{written}." } else { written }
}

// Every citation and all the shorthand in this text, quoted or not.
pub fn citations_in(text: Str) -> List<Found> {
  read_citations(text, quotations_in(text), [], []).0
}

// The same, with the later histories that are no part of any.
fn read_citations(
  text: Str,
  quotations: [Quotation],
  known: [Source],
  settled: [Found],
) -> (List<Found>, List<Span>) {
  var all = List<Found>(), histories = List<Span>(), done = 0, ahead = settled
  for at in 0..text.size {
    end = ahead.first()?.from else text.size
    if at < done or not (at == end or starts_word(text, at, quotations)) { continue }

    // History that's no part of a full citation stays where it is, as prose.
    if history_end(text[..end], done, at) is some(to) {
      all.extend(loose_citations(text, done, at, quotations))
      joint = text[..at].trim_end_chars(ascii_set(" ,;")).size
      histories.push(Span { from: max(done, joint), to })
      done = to
      continue
    }

    found = if at == end {
      ahead[0]
    } else {
      minding_quotations(
        text,
        quotations,
        Span { from: done, to: end },
        at,
        reach => find(text[..reach.to], reach.from, at, known),
      ) else continue
    }

    if at == end {
      ahead = ahead[1..]
    } else if quotation_at(at, quotations) is some(it)
        and is_articles_title(
          it.whole,
          text[..end],
          done,
          next => find(text[..end], done, next, []),
        ) {
      continue
    }

    all.extend(loose_citations(text, done, found.from, quotations))
    all.push(found)
    done = found.to
  }

  (all + loose_citations(text, done, text.size, quotations), histories)
}

// A single quotation mark only counts inside double ones, where what it opens is just listed.
fn starts_word(text: Str, at: Int, quotations: [Quotation]) -> Bool {
  if at == 0 or text[at - 1] is ' ' | '(' | '[' | '"' { return true }
  if not text.is_boundary(at) { return false }
  before = text[..at]
  if before.ends_with("—") or before.ends_with("“") { return true }
  (before.ends_with("‘") or before.ends_with("'")) and quotation_at(at, quotations) is not none
}

// The reference whose telltale part is at `at`. It doesn't reach back past `done`.
fn find(text: Str, done: Int, at: Int, known: [Source]) -> Found? {
  (before, rest) = (text[done..at], text[at..])
  if opening_flag(rest) is some(flag) {
    return Found { mention: :queried(pin_of(unflagged(flag))), from: at, to: at + flag.size }
  }

  if (find_short(before, rest, known) else bare_notes(text[..at], rest)) is some(short) {
    mention: Mention = match short.shorthand {
      :form(form) => :short(form)
      :notes(numbers) => :notes(numbers)
      :elsewhere(pin) => :queried(pin)
    }

    return Found { mention, from: at - short.lead, to: at + short.size }
  }

  full = with_history(try find_full(before, rest), rest)
  Found { mention: :full(full.source, full.pin), from: at - full.lead, to: at + full.size }
}

fn pin_of(written: Str) -> Text {
  match scan(written, []).first()?.mention {
    some(:short(form)) => form.pin()
    some(:queried(pin)) | some(:full(_, pin)) => pin
    else => ""
  }
}
