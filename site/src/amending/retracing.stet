// Traces the queries of one writing again, where they were written, with what the page now knows.
import ../parse/opinions { opinion_named }
import ../parse/tracing { Tracer }
import ../parse/writings { form_of }
import ../rules/chapter { Query, Reference, Target, Writing }
import ../rules/library { best_fitting }
import ../rules/queries { one_of, query_for }
import ../rules/reading { Form, as_reader_knows, follow }
import ../rules/source { Cite, Source, SourceId }

// `told` has the sources that the editor has just said something of, and `answers` the source that
// she chose for each query that she has answered. `outcomes` has what has become of each query that
// now reads otherwise, apart from any opinion that's named after it.
pub data Retracer {
  told: List<SourceId>,
  answers: Map<Int, SourceId> = Map(),
  outcomes: Map<Int, Target> = Map(),
}

pub fn Retracer.retrace(edit self, edit writing: Writing, edit sources: List<Source>) {
  writing.known.extend(@told.filter(id => not writing.known.has(id)))
  cited = Set.of(writing.known)
  var tracer = Tracer { in_print: cited }, known = as_reader_knows(sources, cited)
  for edit it in writing.notes {
    for i in 0..it.note.references.size {
      named = opinion_named(it.note.prose_after(i))
      edit reference = it.note.references[i]
      if writing.asked.has(reference.id)
          and @target_of(reference, it.number, tracer, known, edit sources) is some(target)
          and target.in_opinion(named) != reference.target
          and not @contradicts_answer(reference.id, target) {
        @outcomes[reference.id] = target
      }

      if @outcomes.get(reference.id) is some(target) { reference.target = target.in_opinion(named) }
      tracer.pass(it.number, reference)

      // An id. may have led to a new section.
      if known.size < sources.size { known = as_reader_knows(sources, cited) }
    }
  }
}

// What follows a query that she has answered otherwise mustn't be traced through it.
fn Retracer.contradicts_answer(self, id: Int, target: Target) -> Bool {
  target is :source(cite, _) and @answers.get(id) is some(chosen) and cite.source != chosen
}

// What a query would now be traced to, if it's one that the page could ever follow.
fn Retracer.target_of(
  self,
  reference: Reference,
  note: Int,
  tracer: Tracer,
  known: [Source],
  edit sources: List<Source>,
) -> Target? {
  :query(query) = reference.target else return none
  if query.cited is some(source) {
    fits = best_fitting(known, source, none).map(id => Cite { source: id, pin: query.pin })
    if fits.is_empty() or (fits is [only] and not @told.has(only.source)) { return none }
    return one_of(fits.map(fit => fit.in_opinion(query.opinion)), :in_full, query)
  }

  form = try form_of(reference, known)
  is_first = tracer.earlier.last()?.note != note
  if query.doubt == :follows_stray and query.question == reference.id and is_first {
    asked = query_for(reference.id, form, note, tracer.earlier, known)
    return :query(Query { ..asked, doubt: :follows_stray })
  }

  cite = meant(form, note, tracer, known)
    else return :query(tracer.query(reference.id, note, form, known))

  // An edit may since have taken a name from one of its choices, and that says nothing of another.
  if form is not :id(_) and query.choices.size > 1 and not @told.has(cite.source) { return none }
  tracer.traced_to(edit sources, reference.id, form, cite, none)
}

fn meant(form: Form, note: Int, tracer: Tracer, known: [Source]) -> Cite? {
  cite = try follow(form, note, tracer.earlier, known)
  if tracer.could_mean_unread(form, note, cite.source) { none } else { cite }
}
