// An older page saved a chapter without its opinions. They're read from the author's words.
import ../parse/opinions { opinion_named }
import ../parse/written { older_id_pin }
import ../rules/chapter { Chapter, Note, Page, Query, Reference, Target, keeps_frame }
import ../rules/source { Cite }

// What tells a reference's opinion: the one that's named for it, or else what it follows.
data Clues { named: Text?, followed: List<Cite> }

pub fn add_opinions(edit chapter: Chapter) {
  // Every reference is where it was, and keeps its source and its pinpoint, or its doubt.
  claim keeps_frame(old chapter, chapter) and chapter.sources == old chapter.sources
  claim if (old chapter).is_sound() { chapter.is_sound() }
  claim every at, page in (old chapter).pages { keeps_places(page, chapter.pages[at]) }

  clues = clues_by_reference(chapter)
  for edit page in chapter.pages { add_on(edit page, clues) }
}

fn add_on(edit page: Page, clues: Map<Int, Clues>) {
  claim keeps_places(old page, page)

  for edit passage in page.passages {
    if edit passage.note is some(note) {
      note.references = note.references.map(reference => {
        Reference { ..reference, target: with_opinion(reference.target, clues[reference.id]) }
      })
    }
  }
}

spec fn keeps_places(was: Page, now: Page) -> Bool {
  now.number == was.number
    and now.passages.size == was.passages.size
    and every i, passage in was.passages {
      now.passages[i].references().size == passage.references().size
        and every j, reference in passage.references() {
          is_same_place(reference.target, now.passages[i].references()[j].target)
        }
    }
}

spec fn is_same_place(was: Target, now: Target) -> Bool {
  match (was, now) {
    (:source(before, _), :source(after, _)) => before.has_place_of(after)
    (:query(before), :query(after)) => {
      after.choices.size == before.choices.size
        and every i, choice in before.choices { choice.has_place_of(after.choices[i]) }
    }
    else => now == was
  }
}

fn with_opinion(target: Target, clues: Clues) -> Target {
  claim is_same_place(target, result)

  match target {
    :source(cite, origin) => :source(carried(cite, clues.followed).in_opinion(clues.named), origin)
    :query(query) => {
      choices = query.choices.map(choice => carried(choice, clues.followed))
      :query(Query { ..query, opinion: clues.named, choices })
    }
    else => target
  }
}

fn carried(cite: Cite, followed: [Cite]) -> Cite {
  cite.in_opinion(followed.last_where(it => it.source == cite.source)?.opinion)
}

fn clues_by_reference(chapter: Chapter) -> Map<Int, Clues> {
  var all = Map<Int, Clues>(), by_question = Map<Int, Text?>(), followed = List<Cite>()
  for note in as_written(chapter) {
    from_last_note = followed.size
    for i, reference in note.references {
      is_id = older_id_pin(reference.written) is not none
      var named = opinion_named(note.prose_after(i))
      if reference.target is :query(query) {
        edit in_run = by_question.get_or_insert(query.question, none)
        if named is none { named = in_run } else { in_run = named }
      }

      clues = Clues { named, followed: if is_id { followed } else { [] } }
      if with_opinion(reference.target, clues) is :source(cite, _) { followed.push(cite) }
      all[reference.id] = clues
    }

    followed.remove_range(0, from_last_note)
  }

  all
}

// The notes in the order that they were pasted. One that was added since follows the note above it.
fn as_written(chapter: Chapter) -> List<Note> {
  var numbered = List<(Int, Note)>()
  for note in chapter.passages().filter_map(passage => passage.note) {
    numbered.push((note.pasted_as else numbered.last()?.0 else 0, note))
  }

  numbered.sorted_by(it => it.0).map(it => it.1)
}
