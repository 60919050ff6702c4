// Brings the queries up to date, once the editor has marked, named or merged a source.
import ../parse/opinions { opinion_named }
import ../rules/chapter { Chapter, Note, Page, Target, Writing, are_within }
import ../rules/library { keeps_sources, take_over }
import ../rules/merges { follow_merges, is_passed_on, merged_target }
import ../rules/source { Source, SourceId }
import ./amended { is_page_within, keeps_meanings, keeps_page }
import ./retracing { Retracer }
import ./rewriting { rewrite }

pub fn settle(edit chapter: Chapter, told: SourceId) {
  claim keeps_meanings(old chapter, chapter, :nothing)
    and keeps_sources(old chapter.sources, chapter.sources)
  claim if (old chapter).is_sound() { chapter.is_sound() }

  rewrite(edit chapter, :name(copy chapter.sources[told]))
  answers = Map.of(chapter.answers, it => (it.reference, it.source))
  var retracer = Retracer { told: [told], answers }
  retracer.retrace_all(edit chapter.writings, edit chapter.sources)
  for edit page in chapter.pages { settle_on(edit page, retracer.outcomes, chapter.sources) }
}

fn settle_on(edit page: Page, outcomes: Map<Int, Target>, sources: [Source]) {
  claim keeps_page(old page, page, :nothing)
  claim if is_page_within(old page, sources.size) { is_page_within(page, sources.size) }

  for edit passage in page.passages {
    if edit passage.note is some(note) { settle_in(edit note, outcomes, sources) }
  }
}

// Passes on to the kept sources whatever a note that's just been typed cites in a merged wording.
// `writings` has its own, if it left any query, and `before` has the sources as they were.
pub fn settle_typed(
  edit note: Note,
  edit writings: List<Writing>,
  edit sources: List<Source>,
  before: [Source],
) {
  claim keeps_sources(old sources, sources) and are_within(note.references, sources.size)
  claim note.references.size == old note.references.size
  claim every i, was in (old note).references {
    if was.cite() is some(cite) {
      note.references[i].cite() is some(now) and is_passed_on(cite, now, sources)
    }
  }

  follow_merges(edit note, sources)
  var retracer = Retracer { told: sources.filter_map(source => source.merged?.into) }
  retracer.retrace_all(edit writings, edit sources)
  settle_in(edit note, retracer.outcomes, sources)
  for id, was in before {
    merged = was.merged else continue
    if sources[id] != was { take_over(edit sources[merged.into], copy sources[id]) }
  }
}

fn settle_in(edit note: Note, outcomes: Map<Int, Target>, sources: [Source]) {
  claim if are_within((old note).references, sources.size) {
    are_within(note.references, sources.size)
  }

  claim note.references.size == old note.references.size and every i, was in (old note).references {
    was.target is :query(_) or note.references[i] == was
  }

  for i in 0..note.references.size {
    named = opinion_named(note.prose_after(i))
    edit reference = note.references[i]
    if reference.target is :query(_) and outcomes.get(reference.id) is some(target) {
      reference.target = merged_target(reference.id, target.in_opinion(named), sources)
    }
  }
}
