// Makes words of a note's prose part of a reference, in the chapter and in its writings alike.
import ../parse/opinions { opinion_named }
import ../rules/chapter { Chapter, Note, Reference }
import ../rules/source { Cite }
import ./layout { Layout, Placed, lay_out }

// Words that become the reference with this id. `earlier` counts the places before them where the
// prose of their note has the same words.
pub data Mark { id: Int, note: Int, words: Text, earlier: Int, cite: Cite }

pub type Change = mark(Mark)

pub fn rewrite(edit chapter: Chapter, change: Change) {
  for edit page in chapter.pages {
    for edit passage in page.passages {
      if edit passage.note is some(note) { rewrite_note(edit note, change, edit chapter.next_id) }
    }
  }

  for edit writing in chapter.writings {
    for edit it in writing.notes { rewrite_note(edit it.note, change, edit chapter.next_id) }
  }
}

fn rewrite_note(edit note: Note, change: Change, edit next_id: Int) {
  was = lay_out(note, i => note.references[i].written)
  var layout = copy was
  match change {
    :mark(mark) => if note.id == mark.note { add_mark(edit layout, mark) }
  }

  if layout != was { note = layout.note(note, edit next_id) }
}

// As a query knew it, the note may not have had these words.
fn add_mark(edit layout: Layout, mark: Mark) {
  span = layout.places_of(mark.words).get(mark.earlier) else return
  index = layout.placed.count(it => it.span.from < span.from)
  cite = mark.cite.in_opinion(opinion_named(layout.text[span.to..layout.gap(index).to]))
  reference = Reference { id: mark.id, lead: "", written: "", target: :source(cite, :in_full) }
  layout.placed.insert(index, Placed { span, reference })
}
