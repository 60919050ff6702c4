import ../rules/chapter { Answer, Chapter }
import ../rules/merges { has_merges }
import ../rules/queries
import ../rules/source { Cite }
import ./merging { pass_on }

// Answers a query, and keeps a record of that for when queries are traced again. An answer may lead
// an id. to a section that has been merged.
pub fn answer(edit chapter: Chapter, question: Int, choice: Cite) {
  claim if (old chapter).is_sound() { chapter.is_sound() }

  waiting = chapter.references()
    .filter(it => it.target is :query(query) and query.question == question)
    .map(it => it.id)
  queries.answer(edit chapter, question, choice)
  chapter.answers.extend(chapter.references()
    .filter(it => waiting.has(it.id))
    .filter_map(it => { Answer { reference: it.id, source: (try it.cite()).source } }))

  if has_merges(chapter.sources) { pass_on(edit chapter) }
}
