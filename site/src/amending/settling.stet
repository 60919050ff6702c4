// Brings the queries up to date, once the editor has marked, named or merged a source.
import ../parse/opinions { opinion_named }
import ../rules/chapter { Chapter, Note, Target, Writing }
import ../rules/library { take_over }
import ../rules/merges { follow_merges, merged_target }
import ../rules/source { Source, SourceId }
import ./retracing { Retracer }
import ./rewriting { rewrite }

pub fn settle(edit chapter: Chapter, told: SourceId) {
  rewrite(edit chapter, :name(copy chapter.sources[told]))
  var retracer = Retracer { told: [told] }
  for reference in chapter.references() {
    if reference.target is :source(cite, :answered) { retracer.answers[reference.id] = cite.source }
  }

  for edit writing in chapter.writings { retracer.retrace(edit writing, edit chapter.sources) }
  for edit page in chapter.pages {
    for edit passage in page.passages {
      if edit passage.note is some(note) {
        settle_in(edit note, retracer.outcomes, chapter.sources)
      }
    }
  }
}

// Passes on to the kept sources whatever a note that's just been typed cites in a merged wording.
// `writings` has its own, if it left any query, and `before` has the sources as they were.
pub fn settle_typed(
  edit note: Note,
  edit writings: List<Writing>,
  edit sources: List<Source>,
  before: [Source],
) {
  var retracer = Retracer { told: sources.filter_map(source => source.merged?.into) }
  for edit writing in writings { retracer.retrace(edit writing, edit sources) }
  settle_in(edit note, retracer.outcomes, sources)
  follow_merges(edit note, sources)
  for id, was in before {
    merged = was.merged else continue
    if sources[id] != was { take_over(edit sources[merged.into], copy sources[id]) }
  }
}

fn settle_in(edit note: Note, outcomes: Map<Int, Target>, sources: [Source]) {
  for i in 0..note.references.size {
    named = opinion_named(note.prose_after(i))
    edit reference = note.references[i]
    if reference.target is :query(_) and outcomes.get(reference.id) is some(target) {
      reference.target = merged_target(target.in_opinion(named), sources)
    }
  }
}
