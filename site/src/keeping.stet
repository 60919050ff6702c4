// The editor turns down a repair, and keeps the form that the author gave a citation.
import ./parse/written { shape_of }
import ./print/edition { Citation }
import ./rules/authorities { Authority, table_of_authorities }
import ./rules/chapter { Chapter, Note, Page, Passage, Reference }
import ./rules/reading { Shape }
import ./rules/source { Source }

// The author's form, if a repair has changed it and it isn't kept yet.
pub fn form_to_keep(citation: Citation, sources: [Source]) -> Shape? {
  :source(cite, origin, choice) = citation.sense else return none
  if citation.kept is not none or not citation.is_rewritten() { return none }
  shape = try shape_of(citation.written, origin, cite.source, sources)
  if shape == choice.form.shape() { none } else { shape }
}

// The chapter with this form kept for the reference with this id. With none, that's let go.
pub fn set_kept(take chapter: Chapter, id: Int, shape: Shape?) -> Chapter {
  // Nothing else changes, in that reference or in any other.
  claim result == Chapter { ..old chapter, pages: result.pages }
  claim result.pages.size == old chapter.pages.size
    and every at, page in (old chapter).pages { is_set_on(page, result.pages[at], id, shape) }
  claim if (old chapter).is_sound() { result.is_sound() }

  for edit page in chapter.pages { set_kept_on(edit page, id, shape) }
  chapter
}

fn set_kept_on(edit page: Page, id: Int, shape: Shape?) {
  claim is_set_on(old page, page, id, shape)

  for edit passage in page.passages {
    if edit passage.note is some(note) { set_kept_in(edit note, id, shape) }
  }
}

fn set_kept_in(edit note: Note, id: Int, shape: Shape?) {
  claim is_set_in(old note, note, id, shape)

  for edit reference in note.references {
    if reference.id == id { reference.kept = shape }
  }
}

spec fn is_set_on(was: Page, now: Page, id: Int, shape: Shape?) -> Bool {
  now.number == was.number
    and now.passages.size == was.passages.size
    and every i, passage in was.passages {
      now.passages[i] == Passage { ..passage, note: now.passages[i].note }
        and match (passage.note, now.passages[i].note) {
          (some(before), some(after)) => is_set_in(before, after, id, shape)
          (before, after) => before == after
        }
    }
}

spec fn is_set_in(was: Note, now: Note, id: Int, shape: Shape?) -> Bool {
  now == Note { ..was, references: now.references }
    and now.references.size == was.references.size
    and every i, it in was.references {
      now.references[i] == Reference { ..it, kept: if it.id == id { shape } else { it.kept } }
    }
}

// Keeping a form and then letting it go leaves the chapter as if she had done neither.
pub proof fn leaves_no_trace(chapter: Chapter, id: Int, shape: Shape) {
  require every page in chapter.pages {
    every passage in page.passages {
      every it in passage.references() { it.id != id or it.kept is none }
    }
  }

  claim if set_kept(chapter, id, shape) returns kept and set_kept(kept, id, none) returns after {
    after == chapter
  }
}

// Neither adds a row or a page to the table of authorities, or takes one away.
pub proof fn keeps_table(chapter: Chapter, id: Int, shape: Shape?) {
  require chapter.is_sound()
  claim if set_kept(chapter, id, shape) returns after
      and table_of_authorities(chapter) returns was
      and table_of_authorities(after) returns now {
    is_listed_in(was, now) and is_listed_in(now, was)
  }
}

spec fn is_listed_in(rows: [Authority], table: [Authority]) -> Bool {
  every row in rows {
    every page in row.pages {
      any it in table { it.source == row.source and it.pages.has(page) }
    }
  }
}
