// A source that has been merged into another stays in the list, so that its wording is still known.
// Whatever is traced to it is passed on to the one that was kept.
import ./chapter { Note, Query, Target }
import ./source { Cite, Source, SourceId }

pub fn kept_for(id: SourceId, sources: [Source]) -> SourceId { sources[id].merged?.into else id }

pub fn has_merges(sources: [Source]) -> Bool { sources.any(source => source.merged is not none) }

pub fn merged_cite(cite: Cite, sources: [Source]) -> Cite {
  merged = sources[cite.source].merged else return cite
  whole = sources[merged.into].whole_pin()
  Cite { ..cite, source: merged.into, pin: if merged.keeps_pins { cite.pin } else { whole } }
}

// One of these, if they're all one source now. A pinpoint that could be to the kept wording stays.
pub fn sole_cite(cites: [Cite], sources: [Source]) -> Cite? {
  kept = kept_for((try cites.first()).source, sources)
  if cites.any(cite => kept_for(cite.source, sources) != kept) { return none }
  cites.min_by(
    cite => sources[cite.source].merged.map(it => if it.keeps_pins { 1 } else { 2 }) else 0
  )
}

// A citation or a section that several sources fit is no longer in doubt once those are all one.
pub fn collapsed(target: Target, sources: [Source]) -> Target {
  :query(query) = target else return target
  if query.doubt != :ambiguous_name or query.choices.size < 2 { return target }
  choice = sole_cite(query.choices, sources) else return target
  if query.cited is not none { return :source(choice.in_opinion(query.opinion), :in_full) }
  if sources[choice.source].has_sections() and not choice.pin.is_empty() {
    :source(choice.in_opinion(query.opinion), :traced)
  } else {
    target
  }
}

pub fn merged_target(target: Target, sources: [Source]) -> Target {
  match collapsed(target, sources) {
    :source(cite, origin) => {
      merged = merged_cite(cite, sources)
      :source(merged, if origin == :carried and merged.pin != cite.pin { :traced } else { origin })
    }
    :query(query) => :query(Query { ..query, choices: merged_choices(query.choices, sources) })
    else => target
  }
}

// A source is offered once, where the likeliest of its wordings was.
fn merged_choices(choices: [Cite], sources: [Source]) -> List<Cite> {
  var merged = List<Cite>()
  for choice in choices {
    cite = merged_cite(choice, sources)
    if not merged.any(other => other.source == cite.source) { merged.push(cite) }
  }

  merged
}

pub fn follow_merges(edit note: Note, sources: [Source]) {
  for edit reference in note.references {
    reference.target = merged_target(reference.target, sources)
  }
}
