// The editor picks words in a note as a full citation.
import ../parse/unread { Span }
import ../print/wording { in_full, plain }
import ../rules/chapter { Chapter }
import ../rules/library { take_over }
import ../rules/merges { kept_for }
import ../rules/source { Cite, Source, SourceId }
import ./layout { Placed }
import ./marked { marked_source }
import ./naming { Label, labeled }
import ./picking { Sheet, opinion_start, trimmed }
import ./rewriting { Change, Mark, rewrite }
import ./settling { settle }

// Both stretches are of a sheet's text.
pub data Pick { words: Span, pin: Span?, label: Label }

pub type Refusal = no_words | cuts(Text) | shorthand(Text) | several | stray_pin

// What marking will do: the source with this id, which may be the next, is given this wording.
pub data Plan { id: SourceId, source: Source, pin: Text, change: Change }

pub fn plan(chapter: Chapter, sheet: Sheet, pick: Pick) -> Plan fails Refusal {
  text = sheet.layout.text
  pin = pick.pin.map(span => trimmed_pin(text, span))
  var words = trimmed(text, pick.words)
  if words.from == words.to { fail Refusal.no_words }
  taken = taken_in(sheet, words)
  if taken is not none { fail Refusal.several }
  if pick.label.kind == :case {
    to = opinion_start(text, Span { from: pin?.to else words.from, to: words.to })
    words = trimmed(text, Span { ..words, to })
  }

  if pin is some(span) and (not words.holds(span) or span == words) { fail Refusal.stray_pin }
  own = words.of(text)
  wording = marked_source(own, pin.map(span => span.within(words)), pick.label.kind)
  (id, source) = match same_row(wording, chapter.sources) {
    some(id) => (id, joined(chapter.sources[id], wording))
    none => (chapter.sources.size, wording)
  }

  cite = Cite { source: id, pin: pin?.of(text) else "" }
  earlier = sheet.layout.places_of(own).count(place => place.from < words.from)
  mark = Mark { id: chapter.next_id, note: sheet.note, words: own, earlier, cite }
  Plan { id, source: with_label(source, pick.label), pin: cite.pin, change: :mark(mark) }
}

fn trimmed_pin(text: Str, picked: Span) -> Span {
  span = trimmed(text, picked)
  if span.of(text).starts_with("at ") { Span { ..span, from: span.from + 3 } } else { span }
}

// The one full citation that these words take in, if they touch any reference.
fn taken_in(sheet: Sheet, words: Span) -> Placed? fails Refusal {
  touched = sheet.layout.placed.filter(it => it.span.overlaps(words))
  if touched.first_where(it => not words.holds(it.span)) is some(cut) {
    fail Refusal.cuts(cut.span.of(sheet.layout.text))
  }

  if touched.first_where(it => not sheet.in_full.has(it.reference.id)) is some(short) {
    fail Refusal.shorthand(short.span.of(sheet.layout.text))
  }

  if touched.size > 1 { fail Refusal.several }
  touched.first()
}

// The source that already has this wording's row, or had it before a merge.
fn same_row(wording: Source, sources: [Source]) -> SourceId? {
  row = row_key(wording)
  kept_for(try sources.find_where(source => row_key(source) == row), sources)
}

fn row_key(source: Source) -> Text { plain(in_full(source.bare())).lower_ascii() }

fn joined(take source: Source, wording: Source) -> Source {
  take_over(edit source, wording)
  source
}

// With no name given, a source keeps the one that it has.
fn with_label(source: Source, label: Label) -> Source {
  labeled(
    source,
    if label.name.is_blank() { Label { ..label, name: source.editor_name } } else { label },
  )
}

pub fn mark(edit chapter: Chapter, plan: Plan) {
  if plan.id == chapter.sources.size { chapter.sources.push(plan.source) }
  chapter.sources[plan.id] = plan.source
  _ = chapter.new_id()
  rewrite(edit chapter, plan.change)
  settle(edit chapter, plan.id)
}
