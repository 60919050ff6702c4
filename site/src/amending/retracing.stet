// Traces the queries of one writing again, where they were written, with what the page now knows.
// A writing keeps each merged source under its own id, since that decides what becomes of a
// pinpoint.
import ../parse/opinions { opinion_named }
import ../parse/tracing { Tracer }
import ../parse/written { form_of }
import ../rules/chapter { Query, Reference, Target, Writing }
import ../rules/library { absorb, best_fitting, keeps_sources }
import ../rules/merges { collapsed, kept_for, sole_cite }
import ../rules/queries { one_of }
import ../rules/reading { Form, antecedents, as_reader_knows, reported_sources, supra_sources }
import ../rules/source { Cite, Source, SourceId }

// `told` has the sources that the editor has just said something of, and `answers` the source that
// she chose for each query that she has answered. `outcomes` has what has become of each query that
// now reads otherwise, apart from any opinion that's named after it.
pub data Retracer {
  told: List<SourceId>,
  answers: Map<Int, SourceId> = Map(),
  outcomes: Map<Int, Target> = Map(),
}

pub fn Retracer.retrace_all(edit self, edit writings: List<Writing>, edit sources: List<Source>) {
  claim keeps_sources(old sources, sources)

  for edit writing in writings { @retrace(edit writing, edit sources) }
}

fn Retracer.retrace(edit self, edit writing: Writing, edit sources: List<Source>) {
  claim keeps_sources(old sources, sources)

  writing.known.extend(@told.filter(id => not writing.known.has(id)))
  cited = Set.of(writing.known)
  var tracer = Tracer { in_print: cited }, known = as_reader_knows(sources, cited)
  for edit it in writing.notes {
    for i in 0..it.note.references.size {
      named = opinion_named(it.note.prose_after(i))
      edit reference = it.note.references[i]
      if writing.asked.has(reference.id)
          and @target_of(reference, it.number, tracer, known, edit sources) is some(target)
          and target.in_opinion(named) != reference.target
          and not @contradicts_answer(reference.id, target, sources) {
        @outcomes[reference.id] = target
      }

      if reference.target is :query(_) and @outcomes.get(reference.id) is some(target) {
        reference.target = target.in_opinion(named)
      }

      tracer.pass(it.number, reference)

      // An id. may have led to a new section.
      if known.size < sources.size { known = as_reader_knows(sources, cited) }
    }
  }
}

// What follows a query that she has answered otherwise mustn't be traced through it.
fn Retracer.contradicts_answer(self, id: Int, target: Target, sources: [Source]) -> Bool {
  target is :source(cite, _)
    and @answers.get(id) is some(chosen)
    and kept_for(cite.source, sources) != kept_for(chosen, sources)
}

// What a query would now be traced to, if it's one that the page could ever follow.
fn Retracer.target_of(
  self,
  reference: Reference,
  note: Int,
  tracer: Tracer,
  known: [Source],
  edit sources: List<Source>,
) -> Target? {
  claim keeps_sources(old sources, sources)

  :query(query) = reference.target else return none
  if query.question == reference.id and query.cited is some(source) {
    return @fitted(query, source, known, edit sources)
  }

  form = try form_of(reference.written, known)
  if query.question == reference.id and tracer.ask_again(query, note, form, known) is some(again) {
    return :query(again)
  }

  cite = meant(form, note, tracer, known, sources)
    else return :query(tracer.query(reference.id, note, form, known))
  if form is not :id(_) and query.choices.size > 1 and not @is_told(cite, sources) { return none }
  target = tracer.traced_to(edit sources, reference.id, form, cite, none)
  collapsed(reference.id, target, sources)
}

// An edit may since have reworded one of a query's choices, and that says nothing for another.
fn Retracer.is_told(self, cite: Cite, sources: [Source]) -> Bool {
  @told.has(kept_for(cite.source, sources))
}

// What becomes of a full citation that several sources fitted.
fn Retracer.fitted(
  self,
  query: Query,
  cited: Source,
  known: [Source],
  edit sources: List<Source>,
) -> Target? {
  claim keeps_sources(old sources, sources)

  fits = best_fitting(known, cited, none).map(id => Cite { source: id, pin: query.pin })
  if not fits.any(fit => @is_told(fit, sources)) { return none }
  cites = fits.map(fit => fit.in_opinion(query.opinion))
  target = collapsed(query.question, one_of(cites, :in_full, query), sources)
  if target is :source(cite, _) { absorb(edit sources[cite.source], cited) }
  target
}

// What a reader would follow shorthand to, if she knew which wordings are of one source.
fn meant(form: Form, note: Int, tracer: Tracer, known: [Source], sources: [Source]) -> Cite? {
  pin = form.pin()
  fits = match form {
    :supra(name, target, _) => supra_sources(name, target, tracer.earlier, known)
    :reporter(name, volume, _) => reported_sources(name, volume, pin, known)
    else => {
      followed = antecedents(note, tracer.earlier)
      cites = followed.filter_map(entry => entry.cite)
      if cites.size < followed.size or sole_cite(cites, sources) is none { return none }
      last = cites[cites.size - 1]
      if tracer.doubts(form, note, last.source, sources) { return none }
      return Cite { ..last, pin: if pin.is_empty() { last.pin } else { pin } }
    }
  }

  cite = try sole_cite(fits.map(source => Cite { source, pin }), sources)
  if fits.all(id => tracer.doubts(form, note, id, sources)) { none } else { cite }
}
