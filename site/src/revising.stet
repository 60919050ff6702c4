// Edits one passage. Only its own note is traced again, so every other reference keeps its source.
import ./parse/marks { tidy }
import ./parse/tracing { trace_in_place }
import ./print/edition { Citation, Edition, SetPassage }
import ./rules/arranging { passage_at, place_of }
import ./rules/chapter { Chapter, Note, Prose, Reference, Setting }

// A passage as the editor types it. With a blank note, it has none.
pub data Draft { before: Text, after: Text, note: Text, setting: Setting }

pub fn Draft.of(passage: SetPassage) -> Draft {
  Draft {
    setting: passage.prose.setting,
    before: passage.prose.before,
    after: passage.prose.after,
    note: passage.note?.text() else "",
  }
}

pub fn Draft.is_blank(self) -> Bool { tidy(@before + @after + @note).is_empty() }

// `edition` is the chapter as the editor saw it while she typed.
pub fn revised(take chapter: Chapter, edition: Edition, passage_id: Int, draft: Draft) -> Chapter {
  place = place_of(chapter, passage_id) else return chapter
  seen = edition.passage(passage_id) else return chapter
  var passage = copy passage_at(chapter, place)
  passage.prose = Prose {
    setting: draft.setting,
    before: tidy(draft.before),
    after: tidy_after(draft.after),
  }

  text = tidy(draft.note)
  if text.is_empty() {
    passage.note = none
  } else if text != seen.note?.text() {
    var note = trace_in_place(edit chapter, place, text)
    keep_untouched(edit note, passage.references(), seen.note?.citations else [])
    passage.note = note
  }

  chapter.pages[place.page].passages[place.index] = passage
  chapter
}

// The words after a call keep the space that parts them from it.
fn tidy_after(text: Str) -> Text {
  words = tidy(text)
  if text.starts_with(" ") and not words.is_empty() { " {words}" } else { words }
}

// A reference that reads and means as it did keeps its history: how the author wrote it, and its
// query if it has one.
fn keep_untouched(edit note: Note, references: [Reference], printed: [Citation]) {
  var kept = Set<Int>()
  for edit reference in note.references {
    same = printed.first_where(it => {
      not kept.has(it.id) and it.text() == reference.written and it.cite() == reference.cite()
    }) else continue

    kept.add(same.id)
    original = references.first_where(it => it.id == same.id) else panic("it was printed from one")
    reference = Reference { ..original, lead: reference.lead }
  }
}
