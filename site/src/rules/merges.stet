// A source that has been merged into another stays in the list, so that its wording is still known.
// Whatever is traced to it is passed on to the one that was kept.
import ./chapter { Note, Query, Target, are_within }
import ./source { Cite, Source, SourceId }

pub fn kept_for(id: SourceId, sources: [Source]) -> SourceId { sources[id].merged?.into else id }

pub fn has_merges(sources: [Source]) -> Bool { sources.any(source => source.merged is not none) }

// Whether `now` is the same cite, or else is what a merge of its source makes of it.
pub spec fn is_passed_on(was: Cite, now: Cite, sources: [Source]) -> Bool {
  match sources.get(was.source)?.merged {
    none => now == was
    some(merged) => {
      now.source == merged.into
        and now.opinion == was.opinion
        and if merged.keeps_pins { now.pin == was.pin }
    }
  }
}

pub fn merged_cite(cite: Cite, sources: [Source]) -> Cite {
  claim result.source < sources.size and is_passed_on(cite, result, sources)

  merged = sources[cite.source].merged else return cite
  whole = sources[merged.into].whole_pin()
  Cite { ..cite, source: merged.into, pin: if merged.keeps_pins { cite.pin } else { whole } }
}

// One of these, if they're all one source now. A pinpoint that could be to the kept wording stays.
pub fn sole_cite(cites: [Cite], sources: [Source]) -> Cite? {
  kept = kept_for((try cites.first()).source, sources)
  if cites.any(cite => kept_for(cite.source, sources) != kept) { return none }
  cites.min_by(
    cite => sources[cite.source].merged.map(it => if it.keeps_pins { 1 } else { 2 }) else 0
  )
}

// A citation or a section that several sources fit is no longer in doubt once those are all one.
// `id` is the reference's, since an id. that waits on the same question has a place of its own.
pub fn collapsed(id: Int, target: Target, sources: [Source]) -> Target {
  :query(query) = target else return target
  if query.question != id or query.doubt != :ambiguous_name or query.choices.size < 2 {
    return target
  }

  choice = sole_cite(query.choices, sources) else return target
  if query.cited is not none { return :source(choice.in_opinion(query.opinion), :in_full) }
  if sources[choice.source].has_sections() and not choice.pin.is_empty() {
    :source(choice.in_opinion(query.opinion), :traced)
  } else {
    target
  }
}

pub fn merged_target(id: Int, target: Target, sources: [Source]) -> Target {
  claim result.is_within(sources.size)
  claim match target {
    :source(cite, _) => {
      cite.source < sources.size
        and result is :source(merged, _)
        and merged == merged_cite(cite, sources)
        and is_passed_on(cite, merged, sources)
    }
    :query(_) => result is :query(_) | :source(_, _)
    else => result == target
  }

  match collapsed(id, target, sources) {
    :source(cite, origin) => {
      merged = merged_cite(cite, sources)
      :source(merged, if origin == :carried and merged.pin != cite.pin { :traced } else { origin })
    }
    :query(query) => :query(Query { ..query, choices: merged_choices(query.choices, sources) })
    else => target
  }
}

// A source is offered once, where the likeliest of its wordings was.
fn merged_choices(choices: [Cite], sources: [Source]) -> List<Cite> {
  claim every i, cite in result {
    cite.source < sources.size and every j in 0..i { result[j].source != cite.source }
  }

  claim every choice in choices {
    result.any(it => it.source == kept_for(choice.source, sources))
  }

  var merged = List<Cite>()
  for choice in choices {
    cite = merged_cite(choice, sources)
    if not merged.any(other => other.source == cite.source) { merged.push(cite) }
  }

  merged
}

pub fn follow_merges(edit note: Note, sources: [Source]) {
  claim are_within(note.references, sources.size)
    and note.references.size == old note.references.size
  claim every i, was in (old note).references {
    note.references[i].id == was.id
      and if was.cite() is some(cite) { note.references[i].cite() == merged_cite(cite, sources) }
  }

  claim every i, was in (old note).references {
    if was.cite() is some(cite) {
      cite.source < sources.size
        and note.references[i].cite() is some(now)
        and is_passed_on(cite, now, sources)
    }
  }

  for edit reference in note.references {
    reference.target = merged_target(reference.id, reference.target, sources)
  }
}
