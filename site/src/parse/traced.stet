// What it takes for a note to be rightly traced, given what was found in its text. Only claims use
// this, and it doesn't go by the tracer's own list of entries.
import ../rules/chapter { Chapter, Note, Page, Reference, Target }
import ../rules/library { is_one_authority, keeps_sources }
import ../rules/queries { leads_to }
import ../rules/reading { Entry }
import ../rules/source { Cite, Source, majority, says_where }
import ./found { Found }
import ./manuscript { PastedNote, PastedPage }
import ./scan { scan }

// Whether each pasted passage is on its page, with the one of `notes` that it calls.
pub spec fn is_laid_out(pages: [Page], pasted: [PastedPage], notes: Map<Int, Note>) -> Bool {
  pages.size == pasted.size and every at, page in pasted {
    pages[at].number == page.number
      and pages[at].passages.size == page.passages.size
      and every i, passage in page.passages {
        pages[at].passages[i].prose == passage.prose
          and pages[at].passages[i].note
            == if passage.note is some(note) { notes.get(note.number) } else { none }
      }
  }
}

// Whether `notes` has just the pasted notes, each traced after the one with the number before.
pub spec fn are_traced(notes: Map<Int, Note>, pasted: [PastedNote], sources: [Source]) -> Bool {
  (every number, _ in notes {
    any note in pasted { note.number == number }
  })
    and every note in pasted {
      notes.get(note.number) is some(traced)
        and is_traced(traced.references, note.text, [], cites_before(notes, note), sources)
    }
}

// Below a stray citation, nobody knows what an id. follows.
pub spec fn cites_before(notes: Map<Int, Note>, pasted: PastedNote) -> [Cite?] {
  number = pasted.number
  if not pasted.follows_stray and number > Int.min_value() and notes.get(number - 1) is some(note) {
    cites_of(note.references)
  } else {
    []
  }
}

pub spec fn cites_of(references: [Reference]) -> [Cite?] { references.map(it => it.cite()) }

// `before` has the cite, if any, of each reference in the note before. Which names are recognized
// in `text` depends on the sources that were `known` by then.
pub spec fn is_traced(
  references: [Reference],
  text: Str,
  settled: [Found],
  before: [Cite?],
  sources: [Source],
) -> Bool {
  any known: List<Source> {
    stand_for(references, scan(text, known, settled: settled), before, sources)
  }
}

// All that's found has its reference, unread words included, and so is there for an id. to follow.
pub spec fn stand_for(
  references: [Reference],
  found: [Found],
  before: [Cite?],
  sources: [Source],
) -> Bool {
  references.size == found.size and every i, reference in references {
    stands_for(
      reference.target,
      found[i],
      if i == 0 { before } else { cites_of(references[..i]) },
      sources,
    )
  }
}

pub spec fn stands_for(target: Target, found: Found, followed: [Cite?], sources: [Source]) -> Bool {
  match found.mention {
    :full(source, pin) => {
      opinion = found.opinion else majority
      match target {
        :source(cite, :in_full) => is_cite_of(cite, source, pin, opinion, sources)
        :query(query) => {
          query.choices.size > 1
            and every choice in query.choices { is_cite_of(choice, source, pin, opinion, sources) }
        }
        else => false
      }
    }

    // An id. is resolved if all that it follows is resolved to one source, and is queried if not.
    // So is one that names a rule or a volume that isn't that source's, or what may be an act's
    // section.
    :short(:id(pin)) => {
      if followed.last() is some(some(last)) and followed.all(it => it?.source == last.source) {
        meant = Cite {
          source: last.source,
          pin: if pin.is_empty() { last.pin } else { pin },
          opinion: found.opinion else last.opinion,
        }

        leads_to(target, meant, sources)
          or (target is :query(query)
            and (says_where(pin) or (query.doubt == :act_section and not pin.is_empty())))
      } else {
        target is :query(_)
      }
    }
    :short(_) => {
      target is :query(_)
        or (target is :source(cite, _) and cite.opinion == (found.opinion else majority))
    }
    :queried(_) => target is :query(_)
    :notes(_) => target is :notes(_)
    :unread => target is :unread
  }
}

spec fn is_cite_of(cite: Cite, source: Source, pin: Str, opinion: Str, sources: [Source]) -> Bool {
  cite.pin == pin
    and cite.opinion == opinion
    and sources.get(cite.source) is some(entry)
    and is_one_authority(entry, source)
}

// Tracing may add and reword sources, and take ids. It doesn't touch the passages that are there.
pub spec fn keeps_text(was: Chapter, now: Chapter) -> Bool {
  now.pages == was.pages
    and now.first_note == was.first_note
    and keeps_sources(was.sources, now.sources)
}

pub spec fn cites_in_note(entries: [Entry], note: Int) -> [Cite?] {
  entries.filter(entry => entry.note == note).map(entry => entry.cite)
}

pub spec fn entries_of(references: [Reference], note: Int) -> [Entry] {
  references.map(reference => Entry { note, page: 0, cite: reference.cite() })
}
