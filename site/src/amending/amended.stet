// What marking, naming and merging may do to a reference that's resolved. Only claims use this.
import ../rules/chapter { Chapter, Page, Passage, Reference, are_within, keeps_frame }
import ../rules/merges { merged_cite }
import ../rules/source { Cite, Source, SourceId }

// A correction may give the references to its source a longer pinpoint. A merge passes each one on
// as these sources say.
pub type Effect = nothing | lengthens(source: SourceId, was: Text, now: Text) | merges(List<Source>)

pub spec fn Effect.allows(self, was: Cite, now: Cite) -> Bool {
  match self {
    :nothing => now == was
    :lengthens(source, short, long) => {
      now == was or (was.source == source and was.pin == short and now == Cite { ..was, pin: long })
    }
    :merges(sources) => now == merged_cite(was, sources)
  }
}

// Whether every passage is where it was, and each reference that was resolved is still in its note,
// and means the same apart from this effect.
pub spec fn keeps_meanings(was: Chapter, now: Chapter, effect: Effect) -> Bool {
  keeps_frame(was, now) and every at, page in was.pages { keeps_page(page, now.pages[at], effect) }
}

pub spec fn keeps_page(was: Page, now: Page, effect: Effect) -> Bool {
  now.number == was.number
    and now.passages.size == was.passages.size
    and every i, passage in was.passages {
      now.passages[i] == Passage { ..passage, note: now.passages[i].note }
        and stay_resolved(passage.references(), now.passages[i].references(), effect)
    }
}

pub spec fn stay_resolved(was: [Reference], now: [Reference], effect: Effect) -> Bool {
  every before in was {
    if before.target is :source(cite, _) {
      any after in now {
        after.id == before.id and after.target is :source(meant, _) and effect.allows(cite, meant)
      }
    }
  }
}

pub spec fn is_page_within(page: Page, source_count: Int) -> Bool {
  every passage in page.passages { are_within(passage.references(), source_count) }
}
