// Makes words of a note's prose part of a reference, in the chapter and in its writings alike.
import ../parse/layout { Layout, Placed, lay_out }
import ../parse/marked_words { is_word_part, marked_in }
import ../parse/opinions { opinion_named }
import ../parse/scan { scan }
import ../parse/span { Span }
import ../parse/written { is_repeating_id }
import ../rules/chapter { Chapter, Note, Page, Reference, are_within }
import ../rules/source { Cite, Source, SourceId }
import ./amended { Effect, is_page_within, keeps_meanings, keeps_page, stay_resolved }

// Words that become the reference with this id. `earlier` counts the places before them where the
// prose of their note has the same words.
pub data Mark { id: Int, note: Int, words: Text, earlier: Int, cite: Cite }

// The words that the reference with this id gains on either side. So does any other to its source
// that has them there. `opening` is the word that the source's full form used to begin with.
pub data Correction {
  id: Int,
  source: SourceId,
  before: Text,
  after: Text,
  opening: Text,
  longer_pin: LongerPin?,
}

// The page had read less of the pinpoint than the editor picked. If it had read the rest
// `as_title`, then the references that repeat the citation meant those words too.
pub data LongerPin { was: Text, now: Text, as_title: Bool }

// With `name`, each query takes in as much of its name as this source is now known by.
pub type Change = mark(Mark) | correct(Correction) | name(Source)

pub spec fn Change.effect(self) -> Effect {
  if self is :correct(correction) and correction.longer_pin is some(longer) {
    :lengthens(correction.source, longer.was, longer.now)
  } else {
    :nothing
  }
}

fn Change.is_within(self, source_count: Int) -> Bool {
  self is not :mark(_) or (self is :mark(mark) and mark.cite.source < source_count)
}

pub fn rewrite(edit chapter: Chapter, change: Change) {
  require change.is_within(chapter.sources.size)
  claim keeps_meanings(old chapter, chapter, change.effect())
    and chapter.sources == old chapter.sources
  claim if (old chapter).is_sound() { chapter.is_sound() }

  for edit page in chapter.pages { rewrite_on(edit page, change, edit chapter.next_id) }
  for edit writing in chapter.writings {
    for edit it in writing.notes { rewrite_note(edit it.note, change, edit chapter.next_id) }
  }
}

fn rewrite_on(edit page: Page, change: Change, edit next_id: Int) {
  claim keeps_page(old page, page, change.effect())
  claim every count: Int {
    if change.is_within(count) and is_page_within(old page, count) { is_page_within(page, count) }
  }

  for edit passage in page.passages {
    if edit passage.note is some(note) { rewrite_note(edit note, change, edit next_id) }
  }
}

fn rewrite_note(edit note: Note, change: Change, edit next_id: Int) {
  claim stay_resolved((old note).references, note.references, change.effect())
  claim every count: Int {
    if change.is_within(count) and are_within((old note).references, count) {
      are_within(note.references, count)
    }
  }

  was = lay_out(note, i => note.references[i].written)
  var layout = copy was
  change_layout(edit layout, change, note.id)
  if layout != was { note = layout.note(note, edit next_id) }
}

// Whether a reference is the same one, and stands for the same apart from this effect.
spec fn is_kept(was: Reference, now: Reference, effect: Effect) -> Bool {
  now.id == was.id and match (was.target, now.target) {
    (:source(cite, _), :source(meant, _)) =>
      effect.allows(cite, meant) and meant.source == cite.source
    else => now.target == was.target
  }
}

fn change_layout(edit layout: Layout, change: Change, note: Int) {
  claim every was in (old layout).placed {
    any it in layout.placed { is_kept(was.reference, it.reference, change.effect()) }
  }

  claim every it in layout.placed {
    (change is :mark(mark) and it.reference.cite()?.source == mark.cite.source)
      or any was in (old layout).placed { is_kept(was.reference, it.reference, change.effect()) }
  }

  if change is :mark(mark) {
    if note == mark.note { add_mark(edit layout, mark) }
    return
  }

  for i in 0..layout.placed.size {
    invariant layout.placed.size == old layout.placed.size and every j, was in (old layout).placed {
      if j < i {
        is_kept(was.reference, layout.placed[j].reference, change.effect())
      } else {
        layout.placed[j] == was
      }
    }

    if change is :correct(correction) { correct(edit layout, i, correction) }
    if change is :name(source) { take_name(edit layout, i, source) }
  }
}

// As a query knew it, the note may not have had these words.
fn add_mark(edit layout: Layout, mark: Mark) {
  span = layout.places_of(mark.words).get(mark.earlier) else return
  place(edit layout, span, mark.id, mark.cite)
}

fn place(edit layout: Layout, span: Span, id: Int, meant: Cite) {
  index = layout.placed.count(it => it.span.from < span.from)
  cite = meant.in_opinion(opinion_named(layout.text[span.to..layout.gap(index).to]))
  reference = Reference { id, lead: "", written: "", target: :source(cite, :in_full) }
  layout.placed.insert(index, Placed { span, reference })
}

// Unread words that a query followed may since have been removed or retyped, and then can't be
// marked themselves. They're taken for this source if they would be when typed.
pub fn mark_lost_words(edit chapter: Chapter, id: SourceId) {
  claim chapter.pages == old chapter.pages and chapter.sources == old chapter.sources
  claim chapter.first_note == old chapter.first_note

  notes = Map.of(chapter.passages().filter_map(passage => passage.note), note => (note.id, note))
  for edit writing in chapter.writings {
    for edit it in writing.notes {
      still = notes.get(it.note.id)?.references.map(now => now.written) else []
      var layout = lay_out(it.note, i => it.note.references[i].written)
      lost = layout.unread.filter(span => not still.has(span.of(layout.text)))
      if lost.is_empty() { continue }
      for found in marked_in(layout.text, [chapter.sources[id]]) {
        span = Span { from: found.from, to: found.to }
        :full(_, pin) = found.mention else continue
        if lost.any(own => own.overlaps(span))
            and not layout.placed.any(own => own.span.overlaps(span)) {
          place(edit layout, span, chapter.next_id, Cite { source: id, pin })
          chapter.next_id += 1
          it.note = layout.note(it.note, edit chapter.next_id)
        }
      }
    }
  }
}

fn correct(edit layout: Layout, index: Int, correction: Correction) {
  (before, after) = (layout.gap(index).of(layout.text), layout.gap(index + 1).of(layout.text))
  edit placed = layout.placed[index]
  :source(cite, origin) = placed.reference.target else return
  if cite.source != correction.source { return }

  (is_marked, written) = (placed.reference.id == correction.id, placed.reference.written)
  if (is_marked or written.starts_with(correction.opening))
      and before.ends_with(correction.before) {
    placed.span.from -= correction.before.size
  }

  is_alike = origin == :in_full and correction.longer_pin?.as_title != false
  if after.strip_prefix(correction.after) is some(rest)
      and (is_marked or (is_alike and not is_word_part(rest.get(0)))) {
    placed.span.to += correction.after.size
  }

  longer = correction.longer_pin else return
  repeats = origin == :in_full or is_repeating_id(written)
  if cite.pin == longer.was and (is_marked or (longer.as_title and repeats)) {
    placed.reference.target = :source(Cite { ..cite, pin: longer.now }, origin)
  }
}

// "Blackstone, Commentaries, supra" was read from "Commentaries" on, while no source had that name.
fn take_name(edit layout: Layout, index: Int, source: Source) {
  (from, span) = (layout.gap(index).from, layout.placed[index].span)
  if layout.placed[index].reference.target is not :query(_) or from == span.from { return }
  found = scan(layout.text[from..span.to], [source]).last() else return
  :short(form) = found.mention else return
  is_longer = from + found.from < span.from < from + found.to
  if is_longer and (source.is_called(form.name()) or source.answers_to(form.name())) {
    layout.placed[index].span.from = from + found.from
  }
}
