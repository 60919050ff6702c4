// Moving and removing. Neither touches what any other reference means.
import ./chapter { Chapter, Page, Passage, keeps_frame }

// Where a passage is: its page's position in the chapter, and its own on that page.
pub data Place { page: Size, index: Size }

pub fn has_place(chapter: Chapter, place: Place) -> Bool {
  place.page < chapter.pages.size and place.index < chapter.pages[place.page].passages.size
}

pub fn place_of(chapter: Chapter, passage_id: Int) -> Place? {
  claim if result is some(place) {
    has_place(chapter, place) and passage_at(chapter, place).id == passage_id
  }

  for at, page in chapter.pages {
    index = page.passages.find_where(passage => passage.id == passage_id) else continue
    return Place { page: at, index }
  }

  none
}

pub fn passage_at(chapter: Chapter, place: Place) -> read Passage {
  chapter.pages[place.page].passages[place.index]
}

// The passages on a page, without the one at `index` if this is its page.
spec fn others(page: Page, is_its_page: Bool, index: Int) -> [Passage] {
  if is_its_page { page.passages[..index] + page.passages[index + 1..] } else { page.passages }
}

// `to` is where the passage ends up. An index past the end of the page means the end.
pub fn move(edit chapter: Chapter, from: Place, to: Place) {
  require has_place(chapter, from) and to.page < chapter.pages.size

  // Every passage is still there once, with the same note and the same meanings.
  claim is_permutation(chapter.passages(), (old chapter).passages())
  claim keeps_frame(old chapter, chapter) and chapter.sources == old chapter.sources
  claim if (old chapter).is_sound() { chapter.is_sound() }

  // It lands where it was sent, and every other passage stays on its page and in its order.
  spec room = others((old chapter).pages[to.page], to.page == from.page, from.index).size
  spec index = min(to.index, room)
  claim chapter.pages[to.page].passages[index] == passage_at(old chapter, from)
  claim every at, page in chapter.pages {
    others(page, at == to.page, index)
      == others((old chapter).pages[at], at == from.page, from.index)
  }

  passage = take_out(edit chapter.pages, from)
  put_in(edit chapter.pages, to, passage)
}

spec fn all_passages(pages: [Page]) -> [Passage] { pages.flat_map(page => page.passages) }

proof fn split_at_page(pages: [Page], at: Int) {
  require 0 <= at < pages.size
  claim all_passages(pages)
    == all_passages(pages[..at]) + pages[at].passages + all_passages(pages[at + 1..])
}

fn take_out(edit pages: List<Page>, from: Place) -> Passage {
  require from.page < pages.size and from.index < pages[from.page].passages.size
  claim result == (old pages)[from.page].passages[from.index] and pages.size == old pages.size
  claim is_permutation(all_passages(pages) + [result], all_passages(old pages))
  claim every at, page in old pages {
    pages[at].number == page.number
      and pages[at].passages == others(page, at == from.page, from.index)
  }

  spec before = pages
  passage = pages[from.page].passages.remove(from.index)
  proof split_at_page(before, from.page)
  proof split_at_page(pages, from.page)
  prove pages[..from.page] == before[..from.page]
    and pages[from.page + 1..] == before[from.page + 1..]
  passage
}

fn put_in(edit pages: List<Page>, to: Place, passage: Passage) {
  require to.page < pages.size
  spec index = min(to.index, (old pages)[to.page].passages.size)
  claim pages.size == old pages.size and pages[to.page].passages[index] == passage
  claim pages[to.page].passages.size == (old pages)[to.page].passages.size + 1
  claim is_permutation(all_passages(pages), all_passages(old pages) + [passage])
  claim every at, page in old pages {
    pages[at].number == page.number and others(pages[at], at == to.page, index) == page.passages
  }

  spec before = pages
  pages[to.page].passages.insert(min(to.index, pages[to.page].passages.size), passage)
  proof split_at_page(before, to.page)
  proof split_at_page(pages, to.page)
  prove pages[..to.page] == before[..to.page] and pages[to.page + 1..] == before[to.page + 1..]
}

// The place one step earlier, which for the first on a page is the foot of the page before.
pub fn step_back(chapter: Chapter, from: Place) -> Place? {
  if from.index > 0 { return Place { ..from, index: from.index - 1 } }
  if from.page == 0 { return none }
  Place { page: from.page - 1, index: chapter.pages[from.page - 1].passages.size }
}

pub fn step_on(chapter: Chapter, from: Place) -> Place? {
  next = Place { ..from, index: from.index + 1 }
  if has_place(chapter, next) { return next }
  if from.page + 1 < chapter.pages.size { Place { page: from.page + 1, index: 0 } } else { none }
}

// Removes a passage's note, and leaves its words. One that has no note, or no words, goes whole.
pub fn remove(edit chapter: Chapter, place: Place) {
  require has_place(chapter, place)

  claim keeps_frame(old chapter, chapter) and chapter.sources == old chapter.sources
  claim if (old chapter).is_sound() { chapter.is_sound() }

  // The note goes, and every other passage stays on its page and in its order.
  spec was = passage_at(old chapter, place)
  spec keeps_words = was.note is not none and not was.prose.is_empty()
  claim if keeps_words { passage_at(chapter, place) == Passage { ..was, note: none } }
  claim every at, page in chapter.pages {
    others(page, at == place.page and keeps_words, place.index)
      == others((old chapter).pages[at], at == place.page, place.index)
  }

  edit passages = chapter.pages[place.page].passages
  if passages[place.index].note is none or passages[place.index].prose.is_empty() {
    _ = passages.remove(place.index)
  } else {
    passages[place.index].note = none
  }
}
