// An older page saved a chapter with its unread sources as prose.
import ../parse/layout { lay_out }
import ../parse/traced { keeps_text }
import ../parse/tracing { Tracer }
import ../parse/unread { unread_sources }
import ../parse/written { older_id_pin }
import ../rules/chapter { Chapter, Note, Page, Reference, are_within, keeps_frame }
import ../rules/reading { antecedents }
import ../rules/source { Source }

// Counts them, and queries each id. that was traced past them.
pub fn count_unread(edit chapter: Chapter) {
  proved require chapter.is_sound()
  claim chapter.is_sound() and keeps_frame(old chapter, chapter)

  // It never gives a reference another source, and never settles one that's in doubt.
  claim chapter.sources == old chapter.sources and every page in chapter.pages {
    every passage in page.passages { are_carried_over(passage.references(), old chapter) }
  }

  if chapter.references().any(reference => reference.target is :unread) { return }
  saved =
    chapter.passages().filter_map(passage => passage.note).sorted_by(it => it.pasted_as else 0)
  prove every note in saved { are_carried_over(note.references, old chapter) }
  var notes = List<Note>()
  for note in saved {
    invariant keeps_text(old chapter, chapter)
      and chapter.sources == old chapter.sources
      and every it in notes { are_carried_over(it.references, old chapter) }

    notes.push(with_unread(edit chapter, note))
  }

  if notes == saved { return }

  var tracer = Tracer {}
  for edit note in notes {
    invariant every it in notes { are_carried_over(it.references, old chapter) }

    query_past_unread(edit tracer, edit note, chapter.sources)
  }

  for edit page in chapter.pages { put_back(edit page, notes) }
}

fn put_back(edit page: Page, notes: [Note]) {
  claim page.number == old page.number and every passage in page.passages {
    if passage.note is some(note) { notes.has(note) }
  }

  for edit passage in page.passages {
    passage.note = notes.first_where(note => note.id == passage.note?.id)
  }
}

spec fn is_unread_or_among(reference: Reference, references: [Reference]) -> Bool {
  reference.target is :unread
    or any it in references { it.id == reference.id and it.target == reference.target }
}

// Whether each is unread, or is in doubt, or means what it did in the chapter as it was.
spec fn are_carried_over(references: [Reference], was: Chapter) -> Bool {
  are_within(references, was.sources.size) and every reference in references {
    reference.target is :unread | :query(_) or any page in was.pages {
      any passage in page.passages {
        any it in passage.references() { it.id == reference.id and it.target == reference.target }
      }
    }
  }
}

fn query_past_unread(edit tracer: Tracer, edit note: Note, sources: [Source]) {
  proved require tracer.is_within(sources.size) and are_within(note.references, sources.size)
  claim tracer.is_within(sources.size) and are_within(note.references, sources.size)
  claim every i, reference in note.references {
    reference.target is :query(_) or reference == (old note).references[i]
  }

  number = note.pasted_as else return
  for edit reference in note.references {
    if reference.target is :source(_, :traced | :carried)
        and older_id_pin(reference.written) is some(pin)
        and antecedents(number, tracer.earlier).any(entry => entry.cite is none) {
      reference.target = :query(tracer.query(reference.id, number, :id(pin), sources))
    }

    tracer.pass(number, reference)
  }
}

fn with_unread(edit chapter: Chapter, note: Note) -> Note {
  claim keeps_text(old chapter, chapter) and chapter.sources == old chapter.sources
  claim every reference in result.references { is_unread_or_among(reference, note.references) }

  // Unlike a scan, this finds no citation or quotation, since a saved chapter isn't read again.
  layout = lay_out(note, i => note.references[i].written)
  layout.note_with(note, unread_sources(layout.text, layout.spans(), []), edit chapter.next_id)
}
