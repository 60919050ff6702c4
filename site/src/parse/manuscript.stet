// Reads a pasted chapter into pages of passages. A passage is a note with the sentences that lead
// up to its call, and is what an editor moves.
import ../rules/chapter { Prose, Setting }
import ../rules/text { last_word }
import ./blocks { Block, Unreadable, ascends, read_blocks }
import ./cursor { Cursor }
import ./marks { NoteStyle }
import ./scan { citations_in }
import ./words

// A note `follows_stray` if it's the next below a citation that's left outside the notes.
pub data PastedNote { number: Int, text: Text, follows_stray: Bool = false }
pub data PastedPassage { prose: Prose, note: PastedNote? }
pub data PastedPage { number: Int, passages: List<PastedPassage> = [] }

// The warnings are guesses that the editor should know of.
pub type Manuscript { pub readonly pages: List<PastedPage>, pub readonly warnings: List<Text> = [] }
  claim every at, page in @pages {
    every earlier in 0..at { @pages[earlier].number < page.number }
  }

pub fn Manuscript.notes(self) -> List<PastedNote> {
  @pages.flat_map(page => page.passages.filter_map(passage => passage.note))
}

pub fn read_manuscript(text: Str) -> Manuscript fails Unreadable {
  style = marks.note_style(text)
  found = read_blocks(text, style)
  var uncalled = notes_by_number(found.blocks)
  if uncalled.is_empty() {
    fail Unreadable { message: "No notes were found. Begin each on a new line, as in “1. See …”." }
  }

  strays = stray_citations(found.blocks)
  for at in strays {
    below = found.blocks[at..].first_where(block => block.role is :note(_))
    if below?.role is some(:note(number)) { uncalled[number].note.follows_stray = true }
  }

  var manuscript = blank_pages(found.pages, found.blocks)
  manuscript.warn_of_strays(found.blocks)
  for at, block in found.blocks {
    if block.role is :note(_) { continue }
    passages = split(block, style, edit uncalled, edit manuscript.warnings)
    if strays.has(at) and not is_only_shorthand(block.text) {
      manuscript.warn(
        "A citation near line {block.line} isn't in a note, so it won't be traced or indexed."
      )
    }

    manuscript.page_of(block).passages.extend(passages)
  }

  has_calls = not manuscript.notes().is_empty()
  for number in uncalled.keys().sorted() {
    if has_calls {
      manuscript.warn("Nothing calls note {number}, so it stays where it's printed.")
    }

    manuscript.add_uncalled(number, uncalled[number])
  }

  manuscript
}

fn Manuscript.warn(edit self, warning: Str) { @warnings.push(warning) }

data Uncalled { note: PastedNote, block: Block }

fn notes_by_number(blocks: [Block]) -> Map<Int, Uncalled> fails Unreadable {
  var notes = Map<Int, Uncalled>()
  for block in blocks {
    :note(number) = block.role else continue
    if notes.get(number)?.block is some(first) {
      fail Unreadable { message: "Lines {first.line} and {block.line} both begin a note {number}." }
    }

    notes[number] = Uncalled { note: PastedNote { number, text: block.text }, block }
  }

  notes
}

fn blank_pages(marked: [Int], blocks: [Block]) -> Manuscript {
  proved require ascends(marked)

  var manuscript = Manuscript { pages: marked.map(number => PastedPage { number }) }
  first = marked.first() else {
    warning = "There are no page marks such as [page 41], so it's all taken as page 1."
    return Manuscript { pages: [PastedPage { number: 1 }], warnings: [warning] }
  }

  if first > 1 and blocks.any(block => block.page is none and block.role != :heading) {
    manuscript.pages.insert(0, PastedPage { number: first - 1 })
    manuscript.warn("What comes before the mark for page {first} is taken as page {first - 1}.")
  }

  manuscript
}

fn Manuscript.warn_of_strays(edit self, blocks: [Block]) {
  if blocks.first_where(block => block.text.contains("[page ")) is some(block) {
    @warn("A page mark near line {block.line} is ignored, as it isn't on its own line.")
  }

  if blocks.first_where(block => block.role == :paragraph and has_shorthand(block.text))
      is some(block) {
    @warn("Shorthand near line {block.line} isn't in a note, so it won't be traced or repaired.")
  }
}

// The positions of the blocks that cite something and could be the rest of a note that's broken
// off. They call no note, and only others like them on their page part them from one.
fn stray_citations(blocks: [Block]) -> List<Int> {
  var strays = List<Int>()
  for at, block in blocks {
    if block.role is :note(_) or block.calls_note { continue }
    above = blocks[..at].last_where(it => not it.could_be_of_note() or it.page != block.page)
    below = blocks[at + 1..].first_where(it => not it.could_be_of_note() or it.page != block.page)
    if (above?.role is some(:note(_)) or below?.role is some(:note(_)))
        and citations_in(block.text).any(found => found.mention is :full(_, _) | :short(_)) {
      strays.push(at)
    }
  }

  strays
}

// Shorthand has a warning of its own.
fn is_only_shorthand(text: Str) -> Bool {
  has_shorthand(text) and not citations_in(text).any(found => found.mention is :full(_, _))
}

fn has_shorthand(text: Str) -> Bool {
  ["Id.", " id. at ", "Ibid.", ", supra", "supra note "].any(sign => text.contains(sign))
}

fn Manuscript.page_of(self, block: Block) -> edit PastedPage {
  @pages[@pages.find_where(page => page.number == block.page) else 0]
}

fn Manuscript.add_uncalled(edit self, number: Int, waiting: Uncalled) {
  edit passages = @page_of(waiting.block).passages
  at = passages.find_where(passage => passage.note is some(note) and note.number > number)
  passages.insert(at else passages.size, PastedPassage { prose: Prose {}, note: waiting.note })
}

// Cuts a paragraph after each call, and takes the notes that it calls out of `uncalled`.
fn split(
  block: Block,
  style: NoteStyle,
  edit uncalled: Map<Int, Uncalled>,
  edit warnings: List<Text>,
) -> List<PastedPassage> {
  var passages = List<PastedPassage>(), pending = "", cursor = Cursor { rest: block.text }
  while not cursor.rest.is_empty() {
    start = copy cursor
    number = marks.call(edit cursor, style) else {
      if cursor.rest.next_char() is some(next) { pending.push_char(next) }
      continue
    }

    if uncalled.swap_remove(number) is some(waiting) {
      add_passage(edit passages, pending, waiting.note)
      pending.clear()
    } else {
      pending.add(cursor.since(start))
      warnings.push(
        "“{cursor.since(start)}” near line {block.line} has no note, and stays as text."
      )
    }
  }

  add_passage(edit passages, pending, none)
  if edit passages.first() is some(first) {
    first.prose.setting = if block.role == :heading { Setting.heading } else { :new_paragraph }
  }

  passages
}

// Adds the text up to a call, or up to the paragraph's end. If the call before was in the middle of
// a sentence, the rest of that sentence stays with it.
fn add_passage(edit passages: List<PastedPassage>, text: Str, note: PastedNote?) {
  var rest = text
  if edit passages.last() is some(previous) {
    is_cut_short = not words.ends_sentence(last_word(previous.prose.before))
    size = (if is_cut_short { sentence_size(text, note is none) } else { none })
      else text.cut(' ').0.size
    previous.prose.after = text[..size]
    rest = text[size..]
  }

  if note is not none or not rest.is_blank() {
    passages.push(PastedPassage { prose: Prose { before: rest.trim() }, note })
  }
}

// How much of `text` finishes a sentence. It's none if the next call comes first, or ends it.
fn sentence_size(text: Str, ends_paragraph: Bool) -> Int? {
  var size = 0
  for word in text.split(' ') {
    size += word.size
    if size < text.size and words.ends_sentence(word) { return size }
    size += 1
  }

  if ends_paragraph { text.size } else { none }
}
