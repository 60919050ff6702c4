// A chapter as the editor has it. A reference holds what it means and not how it's worded, so it
// means the same wherever its passage goes. The wording is worked out afresh after each change.
import ./reading { Entry, Shape }
import ./source { Cite, Source, SourceId }

pub data Chapter {
  // The number of the first note. The rest count up from it.
  first_note: Int = 1,
  sources: List<Source> = [],
  pages: List<Page> = [],
  // Passages, notes and references all take their ids from here.
  next_id: Int = 0,
  // Where its queries were written, oldest first. An older page didn't keep these.
  writings: List<Writing> = [],
  // The source that each of those queries was answered with, even if its note has gone since.
  answers: List<Answer> = [],
}

pub data Answer { reference: Int, source: SourceId }

// A paste or an edit that left the queries in `asked`. It keeps their notes and those that they
// look back to, as they stood then, and the sources that were `known`.
pub data Writing { asked: List<Int>, notes: List<Numbered>, known: List<SourceId> }
pub data Numbered { number: Int, note: Note }

pub data Page { key number: Int, passages: List<Passage> = [] }
pub data Passage { key id: Int, prose: Prose, note: Note? }

pub table Setting | label: Str {
  run_on          | "Part of the paragraph above"
  new_paragraph   | "The start of a paragraph"
  heading         | "A heading"
}

// A passage's own words, on either side of the call to its note.
pub data Prose { setting: Setting = :run_on, before: Text = "", after: Text = "" }

// `ending` is the prose after the last reference. A note that wasn't pasted has no `pasted_as`.
pub data Note { id: Int, pasted_as: Int?, references: List<Reference> = [], ending: Text = "" }

// `lead` is the prose before the reference, and `written` is its wording as the author had it. If
// the editor has turned down a repair, `kept` is the author's form.
pub data Reference { key id: Int, lead: Text, written: Text, target: Target, kept: Shape? = none }

// A reference points to a source, or to the notes with these ids, or is in doubt. Words that
// stand where a source would, in a form that we can't read, are `unread`. No id. reaches past them.
pub type Target = source(Cite, Origin) | notes(List<Int>) | query(Query) | unread

// How a reference came to have its cite. One that's `carried` took its pinpoint from the one
// before.
pub type Origin = in_full | traced | carried | answered

// A run of id.s shares one question, which is the id of the first, so one answer settles them all.
// A pinpoint or an opinion that it lacks is taken from the answer. If it's about a full citation
// that several sources fit, `cited` is what that says.
pub data Query {
  question: Int,
  doubt: Doubt,
  pin: Text,
  choices: List<Cite>,
  opinion: Text? = none,
  cited: Source? = none,
}

pub type Doubt =
  | several_sources
  | nothing_before
  | unknown_name
  | ambiguous_name
  | left_open
  | follows_stray
  | act_section

// A reference that's resolved or in doubt, with the opinion that's named after it if there's one.
pub fn Target.in_opinion(self, named: Text?) -> Target {
  match self {
    :source(cite, origin) => :source(cite.in_opinion(named), origin)
    :query(query) => :query(Query { ..query, opinion: named else query.opinion })
    :notes(_) | :unread => self
  }
}

// What a reference that's in doubt would mean, if this were the answer.
pub fn Query.cite_for(self, choice: Cite) -> Cite {
  Cite { ..choice.in_opinion(@opinion), pin: if @pin.is_empty() { choice.pin } else { @pin } }
}

pub fn Reference.cite(self) -> Cite? {
  if @target is :source(cite, _) { cite } else { none }
}

// Whether it comes directly after an "In" that opens a sentence. The capital says that it does,
// even after an abbreviation, unless a word or a clause runs into it.
pub fn Reference.follows_in(self) -> Bool {
  before = @lead.strip_suffix("In ") else return false
  before.trim_end_chars(ascii_set(" ([")).bytes.last()
    is not some('a'..='z' | 'A'..='Z' | '0'..='9' | ',' | ';' | '-')
}

// The prose that comes directly after the reference at this position.
pub fn Note.prose_after(self, index: Int) -> Str {
  if @references.get(index + 1) is some(next) { next.lead } else { @ending }
}

pub fn Passage.references(self) -> [Reference] {
  if @note is some(note) { note.references } else { [] }
}

pub fn Prose.is_empty(self) -> Bool { @before.is_empty() and @after.is_empty() }

pub fn Chapter.passages(self) -> List<Passage> { @pages.flat_map(page => page.passages) }

pub fn Chapter.references(self) -> List<Reference> {
  @passages().flat_map(passage => passage.references().list())
}

// Whether the pages' numbers go up, so that no two are the same.
pub spec fn Chapter.is_in_order(self) -> Bool {
  every at, page in @pages {
    every earlier in 0..at { @pages[earlier].number < page.number }
  }
}

// Whether the pages are in order, and the chapter has every source that it cites or offers.
pub spec fn Chapter.is_sound(self) -> Bool {
  @is_in_order() and every page in @pages {
    every passage in page.passages { are_within(passage.references(), @sources.size) }
  }
}

pub spec fn are_within(references: [Reference], source_count: Int) -> Bool {
  every reference in references { reference.target.is_within(source_count) }
}

pub spec fn Target.is_within(self, source_count: Int) -> Bool {
  match self {
    :source(cite, _) => cite.source < source_count
    :query(query) => every choice in query.choices { choice.source < source_count }
    :notes(_) | :unread => true
  }
}

// Whether a change has left the pages' numbers, and the number of the first note, as they were.
pub spec fn keeps_frame(was: Chapter, now: Chapter) -> Bool {
  now.first_note == was.first_note
    and now.pages.size == was.pages.size
    and every at, page in was.pages { now.pages[at].number == page.number }
}

pub fn Chapter.new_id(edit self) -> Int {
  @next_id += 1
  @next_id - 1
}

// Each note's number, by its id.
pub fn Chapter.note_numbers(self) -> Map<Int, Int> {
  var numbers = Map<Int, Int>()
  for page in @pages {
    for passage in page.passages {
      if passage.note is some(note) { numbers[note.id] = @first_note + numbers.size }
    }
  }

  numbers
}

// Words that can't be read, with the id of their passage, the number of their note, and their
// position among its unread words.
pub data Unread { key id: Int, passage: Int, note: Int, index: Size, words: Text }

pub fn Chapter.unread(self) -> List<Unread> {
  var all = List<Unread>()
  for i, passage in @passages().filter(it => it.note is not none) {
    for index, it in passage.references().filter(it => it.target is :unread) {
      all.push(Unread {
        id: it.id,
        passage: passage.id,
        note: @first_note + i,
        index,
        words: it.written,
      })
    }
  }

  all
}

spec fn cites_in(passage: Passage) -> [Cite?] {
  passage.references().map(reference => reference.cite())
}

// The number of the note that's called at this place, and how many references come before it.
pub spec fn Chapter.number_at(self, page: Int, index: Int) -> Int {
  @first_note
    + @pages[..page].sum(it => notes_in(it.passages))
    + notes_in(@pages[page].passages[..index])
}

pub spec fn Chapter.position_at(self, page: Int, index: Int) -> Int {
  @pages[..page].sum(it => references_in(it.passages))
    + references_in(@pages[page].passages[..index])
}

pub spec fn notes_in(passages: [Passage]) -> Int { passages.count(it => it.note is not none) }
pub spec fn references_in(passages: [Passage]) -> Int { passages.sum(it => it.references().size) }

// Whether the references of the passage at this place have their entries, where they belong.
pub spec fn Chapter.is_entered(self, page: Int, index: Int, entries: [Entry]) -> Bool {
  start = @position_at(page, index)
  references = @pages[page].passages[index].references()
  0 <= start <= entries.size - references.size and every i, reference in references {
    entries[start + i].note == @number_at(page, index)
      and entries[start + i].page == @pages[page].number
      and entries[start + i].cite == reference.cite()
      and entries[start + i].kept == reference.kept
      and entries[start + i].follows_in == reference.follows_in()
  }
}

// Every reference in reading order, with the note and the page that it's in now.
pub fn Chapter.entries(self) -> List<Entry> {
  claim result.map(entry => entry.cite) == @pages.flat_map(page => page.passages.flat_map(cites_in))
  claim if @is_sound() {
    every entry in result { entry.is_within(@sources.size) }
  }

  claim result.size == @pages.sum(page => references_in(page.passages))
  claim every at, page in @pages {
    every index in 0..page.passages.size { @is_entered(at, index, result) }
  }

  var entries = List<Entry>(), number = @first_note
  for at, page in @pages {
    invariant entries.map(entry => entry.cite)
      == @pages[..at].flat_map(it => it.passages.flat_map(cites_in))
    invariant number == @first_note + @pages[..at].sum(it => notes_in(it.passages))
    invariant entries.size == @pages[..at].sum(it => references_in(it.passages))

    for index, passage in page.passages {
      invariant entries.map(entry => entry.cite)
        == @pages[..at].flat_map(it => it.passages.flat_map(cites_in))
          + page.passages[..index].flat_map(cites_in)
      invariant number == @number_at(at, index) and entries.size == @position_at(at, index)

      entries.extend(passage.references().map(reference => {
        Entry {
          note: number,
          page: page.number,
          cite: reference.cite(),
          kept: reference.kept,
          follows_in: reference.follows_in(),
        }
      }))

      if passage.note is not none { number += 1 }
    }
  }

  entries
}
