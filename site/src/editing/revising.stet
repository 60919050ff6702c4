// Edits one passage. Only its own note is traced again, so every other reference keeps its source.
import ../amending/settling { settle_typed }
import ../parse/marks { tidy }
import ../parse/opinions { opinion_named }
import ../parse/scan { scan }
import ../parse/traced { cites_in_note, cites_of, is_traced }
import ../parse/tracing { stays_traced, trace_in_place }
import ../parse/writings { as_typed }
import ../print/edition { Citation, Edition, SetPassage }
import ../rules/arranging { passage_at, place_of }
import ../rules/chapter { Chapter, Note, Prose, Query, Reference, Setting, Target, keeps_frame }
import ../rules/library { keeps_sources, rename }
import ../rules/merges { has_merges, is_passed_on }
import ../rules/reading { cited_in }
import ../rules/source { Cite, Source }
import ./kept_forms { still_kept }
import ./readdressing { readdressed }
import ./untouched { recognized }

// A passage as the editor types it. With a blank note, it has none.
pub data Draft { before: Text, after: Text, note: Text, setting: Setting }

pub fn Draft.of(passage: SetPassage) -> Draft {
  Draft {
    setting: passage.prose.setting,
    before: passage.prose.before,
    after: passage.prose.after,
    note: passage.note?.text() else "",
  }
}

pub fn Draft.is_blank(self) -> Bool { tidy(@before + @after + @note).is_empty() }

// `edition` is the chapter as the editor saw it while she typed.
pub fn revised(take chapter: Chapter, edition: Edition, passage_id: Int, draft: Draft) -> Chapter {
  // Every other passage is as it was and where it was, and its sources are the same authorities,
  // apart from any address that she has typed over.
  claim keeps_frame(old chapter, result)
  claim keeps_sources(old chapter.sources, result.sources)
    or (edition.passage(passage_id) is some(shown)
      and keeps_sources(with_typed_addresses(old chapter, shown, tidy(draft.note)), result.sources))
  claim if (old chapter).is_sound() { result.is_sound() }
  claim every at, page in (old chapter).pages {
    result.pages[at].passages.size == page.passages.size and every index, passage in page.passages {
      result.pages[at].passages[index] == passage
        or (passage.id == passage_id
          and edition.passage(passage_id) is some(shown)
          and is_retraced(old chapter, result, at, index, shown, tidy(draft.note)))
    }
  }

  place = place_of(chapter, passage_id) else return chapter
  seen = edition.passage(passage_id) else return chapter
  var passage = copy passage_at(chapter, place)
  passage.prose = Prose {
    setting: draft.setting,
    before: tidy(draft.before),
    after: tidy_after(draft.after),
  }

  text = tidy(draft.note)
  if text.is_empty() {
    passage.note = none
  } else if text != seen.note?.text() {
    before = with_typed_addresses(chapter, seen, text)
    chapter.sources = before
    settled = recognized(seen, text, before)
    rename_retyped(edit chapter.sources, seen.note?.citations else [], text)
    printed = Map.of(edition.citations(), it => (it.id, it.text()))
    var note = trace_in_place(edit chapter, place, text, settled, printed)
    spec (traced, sources) = (note.references, chapter.sources)
    if passage.note is some(was) { keep_untouched(edit note, was, seen.note?.citations else []) }
    var writings = as_typed(chapter, place, note)
    if has_merges(chapter.sources) {
      settle_typed(edit note, edit writings, edit chapter.sources, before)
    }

    chapter.writings.extend(writings)
    prove are_merged(cites_of(traced), cites_of(note.references), chapter.sources)
    proof stays_traced(
      traced,
      text,
      settled,
      cites_in_note((old chapter).entries(), (old chapter).number_at(place.page, place.index) - 1),
      sources,
      chapter.sources,
    )
    prove keeps_sources(with_typed_addresses(old chapter, seen, text), chapter.sources)
    passage.note = note
  }

  chapter.pages[place.page].passages[place.index] = passage
  chapter
}

// Whether the note at this place is gone, is as it was, or means what `text` is traced to there.
spec fn is_retraced(
  was: Chapter,
  now: Chapter,
  at: Int,
  index: Int,
  seen: SetPassage,
  text: Str,
) -> Bool {
  if now.pages[at].passages[index].note == was.pages[at].passages[index].note { return true }
  note = now.pages[at].passages[index].note else return text.is_empty()
  any traced: List<Reference> {
    are_merged(cites_of(traced), cites_of(note.references), now.sources)
      and is_traced(
        traced,
        text,
        recognized(seen, text, with_typed_addresses(was, seen, text)),
        cites_in_note(was.entries(), was.number_at(at, index) - 1),
        now.sources,
      )
  }
}

// With no merges, these are the same. A merge passes a cite on, and may settle what was in doubt.
spec fn are_merged(traced: [Cite?], cites: [Cite?], sources: [Source]) -> Bool {
  cites.size == traced.size and every i, it in traced {
    match it {
      some(cite) => cites[i] is some(now) and is_passed_on(cite, now, sources)
      none => cites[i] is none or has_merges(sources)
    }
  }
}

fn with_typed_addresses(chapter: Chapter, seen: SetPassage, text: Str) -> List<Source> {
  note = seen.note else return chapter.sources
  readdressed(chapter.sources, cited_in(chapter.entries()), note, text)
}

// Typing another name over a source's own, where it's printed in full, corrects it in every note.
fn rename_retyped(edit sources: List<Source>, printed: [Citation], text: Str) {
  claim keeps_sources(old sources, sources) and sources.size == old sources.size

  for found in scan(text, []) {
    :full(typed, _) = found.mention else continue
    for citation in printed {
      :source(cite, _, choice) = citation.sense else continue
      if choice.form is :full(_) and not text.contains(sources[cite.source].heading()) {
        rename(edit sources, cite.source, typed)
      }
    }
  }
}

// The words after a call keep the space that parts them from it.
fn tidy_after(text: Str) -> Text {
  words = tidy(text)
  if text.starts_with(" ") and not words.is_empty() { " {words}" } else { words }
}

// A reference that reads and means as it did keeps its history: how the author wrote it, and its
// query if it has one. That takes the opinion that's named after it, if she has changed this.
// A kept form lasts even where an id.'s capital or the opinion has changed.
fn keep_untouched(edit note: Note, was: Note, printed: [Citation]) {
  claim cites_of(note.references) == cites_of((old note).references)
  claim every i, reference in note.references {
    reference.target == (old note).references[i].target
      or any it in was.references { is_kept(it.target, reference.target) }
  }

  with_form = still_kept(was, printed, note)
  var kept = Set<Int>()
  for i in 0..note.references.size {
    named = opinion_named(note.prose_after(i))
    edit reference = note.references[i]
    own: read Citation? = with_form.get(reference.id)
    reference.kept = own?.kept
    at = was.references.find_where(it => {
      not kept.has(it.id)
        and (if own is some(citation) { it.id == citation.id } else { it.kept is none })
        and it.cite() == reference.cite()
        and printed.any(citation => citation.id == it.id and citation.text() == reference.written)
    }) else continue

    kept.add(was.references[at].id)
    reference = Reference { ..was.references[at], lead: reference.lead }
    if edit reference.target is :query(query) and named != opinion_named(was.prose_after(at)) {
      query.opinion = named
    }
  }
}

spec fn is_kept(was: Target, now: Target) -> Bool {
  match (was, now) {
    (:query(before), :query(after)) => after == Query { ..before, opinion: after.opinion }
    else => now == was
  }
}
