// Brings the queries up to date, once the editor has marked, named or merged a source.
import ../parse/opinions { opinion_named }
import ../rules/chapter { Chapter, Note, Target }
import ../rules/merges { merged_target }
import ../rules/source { Source, SourceId }
import ./retracing { Retracer }

pub fn settle(edit chapter: Chapter, told: SourceId) {
  var retracer = Retracer { told: [told] }
  for reference in chapter.references() {
    if reference.target is :source(cite, :answered) { retracer.answers[reference.id] = cite.source }
  }

  for edit writing in chapter.writings { retracer.retrace(edit writing, edit chapter.sources) }
  for edit page in chapter.pages {
    for edit passage in page.passages {
      if edit passage.note is some(note) { settle_in(edit note, retracer.outcomes, chapter.sources) }
    }
  }
}

fn settle_in(edit note: Note, outcomes: Map<Int, Target>, sources: [Source]) {
  for i in 0..note.references.size {
    named = opinion_named(note.prose_after(i))
    edit reference = note.references[i]
    if reference.target is :query(_) and outcomes.get(reference.id) is some(target) {
      reference.target = merged_target(target.in_opinion(named), sources)
    }
  }
}
