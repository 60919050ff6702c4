// The editor picks words in a note as a full citation.
import ../parse/layout { Placed }
import ../parse/span { Span }
import ../print/wording { in_full, plain }
import ../rules/chapter { Chapter }
import ../rules/endings { bare }
import ../rules/library { take_over }
import ../rules/merges { kept_for }
import ../rules/reading { ids_where }
import ../rules/source { Cite, Source, SourceId }
import ./amended { keeps_meanings }
import ./correcting { keeps_form, place_of_pin, reworded, with_words_around }
import ./marked { marked_source }
import ./merging { can_merge, merge }
import ./naming { Label, labeled }
import ./picking { Sheet, opinion_start, trimmed }
import ./rewriting { Change, Correction, LongerPin, Mark, mark_lost_words, rewrite }
import ./settling { settle }

// Both stretches are of a sheet's text.
pub data Pick { words: Span, pin: Span?, label: Label }

pub type Refusal = no_words | cuts(Text) | shorthand(Text) | several | stray_pin | other_pin(Text)

// What marking will do. The source with this id, which may be the next, is given this wording. If
// that corrects it into the row of a `twin`, the two become one.
pub data Plan { id: SourceId, source: Source, pin: Text, change: Change, twin: SourceId? = none }

// The source as its row will have it.
pub fn Plan.row(self, sources: [Source]) -> Source {
  twin = @twin else return @source
  with_label(sources[twin], Label { kind: @source.filed_kind(), name: @source.editor_name })
}

pub fn plan(chapter: Chapter, sheet: Sheet, pick: Pick) -> Plan fails Refusal {
  text = sheet.layout.text
  pin = pick.pin.map(span => trimmed_pin(text, span))
  var words = trimmed(text, pick.words)
  if pick.label.kind == :case {
    from = max(pin?.to else words.from + 1, taken_in(sheet, words)?.span.to else 0)
    words = trimmed(text, Span { ..words, to: opinion_start(text, Span { ..words, from }) })
  }

  if words.from == words.to { fail Refusal.no_words }
  taken = taken_in(sheet, words)
  if pin is some(span) and not words.holds(span) { fail Refusal.stray_pin }
  exact = Pick { words, pin, label: pick.label }
  planned = match taken {
    some(placed) => plan_correction(chapter.sources, text, placed, exact)
    none => plan_mark(chapter, sheet, exact)
  }

  if row_key(planned.source).is_blank() { fail Refusal.stray_pin }
  planned
}

fn plan_mark(chapter: Chapter, sheet: Sheet, pick: Pick) -> Plan {
  words = pick.words.of(sheet.layout.text)
  wording = marked_source(words, pick.pin.map(it => it.within(pick.words)), pick.label.kind)
  (id, source) = match with_same_row(wording, chapter.sources).first() {
    some(id) => (id, joined(chapter.sources[id], wording))
    none => (chapter.sources.size, wording)
  }

  cite = Cite { source: id, pin: pick.pin?.of(sheet.layout.text) else "" }
  earlier = sheet.layout.places_of(words).count(place => place.from < pick.words.from)
  mark = Mark { id: chapter.next_id, note: sheet.note, words, earlier, cite }
  Plan { id, source: with_label(source, pick.label), pin: cite.pin, change: :mark(mark) }
}

fn plan_correction(sources: [Source], text: Str, taken: Placed, pick: Pick) -> Plan fails Refusal {
  cite = taken.reference.cite() else panic("what's in full is resolved")
  was = sources[cite.source]
  (before, after) = (text[pick.words.from..taken.span.from], text[taken.span.to..pick.words.to])
  opening = taken.span.of(text).cut(' ').0
  var correction = Correction {
    id: taken.reference.id,
    source: cite.source,
    before,
    after,
    opening,
    longer_pin: none,
  }

  var source = copy was
  if keeps_form(was, has_picked_pin: pick.pin is not none) {
    source = with_words_around(was, before, after)
  } else if pick.words != taken.span or pick.pin is not none {
    // The reference keeps its pinpoint, so that's in its place even if none was picked.
    read = place_of_pin(was, cite.pin)
      .map(it => Span { from: taken.span.from + it.from, to: taken.span.from + it.to })
    if pick.pin is some(picked) and picked.of(text) != cite.pin {
      if read is some(span) and not picked.holds(span) { fail Refusal.other_pin(cite.pin) }
      correction.longer_pin = LongerPin {
        was: cite.pin,
        now: picked.of(text),
        as_title: taken.span.holds(picked),
      }
    }

    pin = if correction.longer_pin is none { read else pick.pin } else { pick.pin }
    source =
      reworded(was, pick.words.of(text), pin.map(it => it.within(pick.words)), pick.label.kind)
  }

  Plan {
    id: cite.source,
    source: with_label(source, pick.label),
    pin: correction.longer_pin?.now else cite.pin,
    change: :correct(correction),
    twin: with_same_row(source, sources)
      .first_where(id => id != cite.source and can_merge(source, sources[id])),
  }
}

fn trimmed_pin(text: Str, picked: Span) -> Span {
  span = trimmed(text, picked)
  if span.of(text).starts_with("at ") { Span { ..span, from: span.from + 3 } } else { span }
}

// The one full citation that these words take in, if they touch any reference.
fn taken_in(sheet: Sheet, words: Span) -> Placed? fails Refusal {
  // Words are taken just if they touch no reference, or take in all of one that's in full.
  spec is_clear = sheet.layout.placed.count(it => it.span.overlaps(words)) <= 1
    and every it in sheet.layout.placed {
      if it.span.overlaps(words) { words.holds(it.span) and sheet.in_full.has(it.reference.id) }
    }

  claim succeeds == is_clear

  touched = sheet.layout.placed.filter(it => it.span.overlaps(words))
  if touched.first_where(it => not words.holds(it.span)) is some(cut) {
    fail Refusal.cuts(cut.span.of(sheet.layout.text))
  }

  if touched.first_where(it => not sheet.in_full.has(it.reference.id)) is some(short) {
    fail Refusal.shorthand(short.span.of(sheet.layout.text))
  }

  if touched.size > 1 { fail Refusal.several }
  touched.first()
}

// Any source that already has this wording's row, or had it before a merge.
fn with_same_row(wording: Source, sources: [Source]) -> List<SourceId> {
  row = row_key(wording)
  ids_where(sources, source => row_key(source) == row).map(id => kept_for(id, sources))
}

// Capitals only count in an address.
fn row_key(source: Source) -> Text {
  plain(in_full(bare(source))).lower_ascii() + (source.address() else "")
}

fn joined(take source: Source, wording: Source) -> Source {
  take_over(edit source, wording)
  source
}

// With no name given, a source keeps the one that it has.
fn with_label(source: Source, label: Label) -> Source {
  labeled(
    source,
    if label.name.is_blank() { Label { ..label, name: source.editor_name } } else { label },
  )
}

pub fn mark(edit chapter: Chapter, plan: Plan) {
  claim if (old chapter).is_sound() { chapter.is_sound() }
  claim if plan.twin is none { keeps_meanings(old chapter, chapter, plan.change.effect()) }

  if plan.id == chapter.sources.size { chapter.sources.push(plan.source) }
  chapter.sources[plan.id] = plan.source
  _ = chapter.new_id()
  rewrite(edit chapter, plan.change)
  mark_lost_words(edit chapter, plan.id)
  settle(edit chapter, plan.id)
  if plan.twin is some(twin) {
    chapter.sources[twin] = plan.row(chapter.sources)
    merge(edit chapter, twin, plan.id, pins_carry: true)
  }
}
