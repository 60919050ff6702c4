// Pastes, rearranges and prints chapters, for tests that need no page.
import ../../amending/answering { answer }
import ../../amending/marking { Pick, mark, plan }
import ../../amending/merging { merge }
import ../../amending/naming { Label, relabel }
import ../../amending/picking { Sheet }
import ../../editing/revising { Draft, revised }
import ../../keeping { form_to_keep, set_kept }
import ../../parse/manuscript { read_manuscript }
import ../../parse/span { Span }
import ../../parse/tracing { trace }
import ../../print/edition { Citation, typeset }
import ../../print/plain_text { page_list }
import ../../print/wording { in_full, plain }
import ../../rules/arranging { Place, move, place_of, remove }
import ../../rules/authorities { table_of_authorities }
import ../../rules/chapter { Chapter, Unread }
import ../../rules/house { HouseRules }
import ../../rules/source { Kind, SourceId }

// Note 1 is called on page 1, note 2 on page 2, and so on.
pub fn one_to_a_page(notes: [Text]) -> Text {
  var text = ""
  for i, note in notes {
    text.add("[page {i + 1}]\nWords.[{i + 1}]\n{i + 1}. {note}\n")
  }

  text
}

pub fn traced(notes: [Text]) -> Chapter { trace(read_manuscript(one_to_a_page(notes))) }

// The same with every note on page 1, and no text.
pub fn traced_on_one_page(notes: [Text]) -> Chapter {
  var text = ""
  for i, note in notes { text.add("{i + 1}. {note}\n") }
  trace(read_manuscript(text))
}

pub fn printed(chapter: Chapter, rules: HouseRules = HouseRules {}) -> List<Text> {
  typeset(chapter, rules).pages.flat_map(page => page.notes().map(note => note.text()))
}

// Each row of the table of authorities, with its pages.
pub fn indexed(chapter: Chapter) -> List<Text> {
  table_of_authorities(chapter)
    .map(row => "{plain(in_full(chapter.sources[row.source]))}: {page_list(row.pages)}")
}

// The chapter without the note that now has this number.
pub fn without(take chapter: Chapter, number: Int) -> Chapter {
  passage = chapter.passages().filter(it => it.note is not none)[number - 1].id
  remove(edit chapter, place_of(chapter, passage) else panic("it's in the chapter"))
  chapter
}

// The chapter with the passage whose note now has this number moved to its end.
pub fn moved_to_end(take chapter: Chapter, number: Int) -> Chapter {
  passage = chapter.passages().filter(it => it.note is not none)[number - 1].id
  from = place_of(chapter, passage) else panic("it's in the chapter")
  move(edit chapter, from, Place { page: chapter.pages.size - 1, index: chapter.passages().size })
  chapter
}

// The chapter with new text typed into the note that now has this number.
pub fn retyped(
  chapter: Chapter,
  number: Int,
  note: Str,
  rules: HouseRules = HouseRules {},
) -> Chapter {
  edition = typeset(chapter, rules)
  passage =
    edition.pages.flat_map(page => page.passages).filter(it => it.note is not none)[number - 1]
  revised(chapter, edition, passage.id, Draft { ..Draft.of(passage), note })
}

// The last citation in the note that now has this number.
pub fn citation_in(chapter: Chapter, number: Int, rules: HouseRules = HouseRules {}) -> Citation {
  typeset(chapter, rules).citations().last_where(it => it.note == number) else panic("it has one")
}

// The chapter with that citation kept in the author's form.
pub fn kept(chapter: Chapter, number: Int, rules: HouseRules = HouseRules {}) -> Chapter {
  citation = citation_in(chapter, number, rules)
  shape = form_to_keep(citation, chapter.sources) else panic("“{citation.text()}” has no button")
  set_kept(chapter, citation.id, shape)
}

// The chapter with every repair turned down that can be, including those that this brings.
pub fn all_kept(take chapter: Chapter, rules: HouseRules = HouseRules {}) -> Chapter {
  loop {
    (id, shape) = typeset(chapter, rules)
        .citations()
        .filter_map(it => form_to_keep(it, chapter.sources).map(shape => (it.id, shape)))
        .first()
      else return chapter
    chapter = set_kept(chapter, id, shape)
  }
}

pub fn let_go(chapter: Chapter, number: Int) -> Chapter {
  set_kept(chapter, citation_in(chapter, number).id, none)
}

// The chapter with its first query answered by the choice at this position.
pub fn answered(take chapter: Chapter, choice: Int) -> Chapter {
  for reference in chapter.references() {
    :query(query) = reference.target else continue
    answer(edit chapter, query.question, query.choices[choice])
    return chapter
  }

  panic("it has a query")
}

// The source whose row is the first to have these words.
pub fn row_with(chapter: Chapter, words: Str) -> SourceId {
  at = indexed(chapter).find_where(row => row.contains(words)) else panic("no row has {words}")
  table_of_authorities(chapter)[at].source
}

pub fn named(take chapter: Chapter, row: Str, name: Str) -> Chapter {
  id = row_with(chapter, row)
  relabel(edit chapter, id, Label { kind: chapter.sources[id].filed_kind(), name })
  chapter
}

pub fn refiled(take chapter: Chapter, row: Str, kind: Kind) -> Chapter {
  id = row_with(chapter, row)
  relabel(edit chapter, id, Label { kind, name: chapter.sources[id].editor_name })
  chapter
}

pub fn merged(take chapter: Chapter, kept: Str, other: Str, pins_carry: Bool = true) -> Chapter {
  ids = (row_with(chapter, kept), row_with(chapter, other))
  merge(edit chapter, ids.0, ids.1, pins_carry)
  chapter
}

// The chapter with these words marked in the note that now has this number. The pinpoint is the
// last place among them that has `pin`.
pub fn marked(
  take chapter: Chapter,
  number: Int,
  words: Str,
  pin: Str,
  kind: Kind,
  name: Str = "",
) -> Chapter {
  sheet = sheet_of(chapter, chapter.passages().filter(it => it.note is not none)[number - 1].id)
  from =
    sheet.layout.text.bytes.find_last_bytes(words) else panic("“{sheet.layout.text}” lacks them")
  at = from + (words.bytes.find_last_bytes(pin) else panic("the pinpoint is among the words"))
  pick = Pick {
    words: Span { from, to: from + words.size },
    pin: if pin.is_empty() { none } else { Span { from: at, to: at + pin.size } },
    label: Label { kind, name },
  }

  mark(edit chapter, plan(chapter, sheet, pick))
  chapter
}

pub fn sheet_of(chapter: Chapter, passage: Int) -> Sheet {
  note = chapter.passages().first_where(it => it.id == passage)?.note else panic("it has one")
  set = typeset(chapter, HouseRules {}).passage(passage)?.note else panic("it has one")
  Sheet.of(note, set, chapter.sources)
}

// The chapter with all of these unread words marked. They end with their pinpoint.
pub fn marked_unread(take chapter: Chapter, unread: Unread, pin: Str, kind: Kind) -> Chapter {
  sheet = sheet_of(chapter, unread.passage)
  words = sheet.layout.unread[unread.index]
  pick = Pick { words, pin: Span { ..words, from: words.to - pin.size }, label: Label { kind } }
  mark(edit chapter, plan(chapter, sheet, pick))
  chapter
}

pub fn unread_words(chapter: Chapter) -> List<Text> { chapter.unread().map(it => it.words) }

// The choices of each query, in full.
pub fn offered(chapter: Chapter) -> List<Text> {
  chapter.references().filter_map(reference => {
    :query(query) = reference.target else return none
    query.choices.map(it => plain(in_full(chapter.sources[it.source], it.pin))).join(" or ")
  })
}

pub type Step = move(passage: u8, page: u8, index: u8) | remove(passage: u8)

pub fn pick<T: Copy>(items: [T], choice: u8) -> T { items[Int(choice) % items.size] }

pub fn take_step(edit chapter: Chapter, step: Step) {
  passages = chapter.passages()
  if passages.size == 1 { return }
  match step {
    :move(passage, page, index) => {
      from = place_of(chapter, pick(passages, passage).id) else panic("it's in the chapter")
      move(edit chapter, from, Place { page: Int(page) % chapter.pages.size, index: index % 4 })
    }
    :remove(passage) => {
      remove(edit chapter, place_of(chapter, pick(passages, passage).id) else panic("it's there"))
    }
  }
}
