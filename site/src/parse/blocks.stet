// Sorts the lines of a pasted chapter into pages, paragraphs and notes.
import ../rules/text { last_word }
import ./cursor { Cursor }
import ./marks { NoteStyle, tidy }
import ./words { ends_sentence }

pub type Role = heading | paragraph | note(Int)

// `page` is none above the first page mark, and `line` is where the block begins. `marks_above`
// counts the page marks before it, even those that repeat a number.
pub data Block {
  role: Role,
  text: Text,
  page: Int?,
  line: Int,
  marks_above: Int,
  calls_note: Bool = false,
}

pub data Blocks { blocks: List<Block>, pages: List<Int> }

pub spec fn ascends(numbers: [Int]) -> Bool {
  every at, number in numbers {
    every earlier in 0..at { numbers[earlier] < number }
  }
}

// Something that has to be mended before the chapter can be read.
pub data Unreadable { message: Text }

pub fn read_blocks(text: Str, style: NoteStyle) -> Blocks fails Unreadable {
  claim if succeeds { ascends(result.pages) }

  var blocks = List<Block>(), pages = List<Int>(), is_open = false, marks_above = 0
  for index, raw in text.lines() {
    line = tidy(raw)
    if line.is_empty() {
      is_open = false
    } else if marks.page_mark(line) is some(page) {
      add_page(edit pages, page, index + 1)
      marks_above += 1
      is_open = false
    } else {
      (role, words) = role_of(raw, style, if is_open { blocks.last() } else { none })
      if is_open and role == :paragraph {
        blocks[blocks.size - 1].text.add(" {words}")
      } else {
        blocks.push(Block { role, text: words, page: pages.last(), line: index + 1, marks_above })
      }

      is_open = role != :heading
    }
  }

  find_calls(edit blocks, style)
  blocks = with_whole_notes(blocks)
  for edit block in blocks {
    if block.role is :note(_) { block.text = marks.without_emphasis(block.text) }
  }

  Blocks { blocks, pages }
}

// Only the first mark with a note's number calls it.
fn find_calls(edit blocks: List<Block>, style: NoteStyle) {
  var uncalled =
    Set.of(blocks.filter_map(it => if it.role is :note(number) { number } else { none }))
  for edit block in blocks {
    if block.role is :note(_) { continue }
    var cursor = Cursor { rest: block.text }, calls_note = false
    while not cursor.rest.is_empty() {
      if marks.call(edit cursor, style) is some(number) {
        if uncalled.swap_remove(number) { calls_note = true }
      } else {
        _ = cursor.rest.next_char()
      }
    }

    block.calls_note = calls_note
  }
}

pub fn Block.could_be_of_note(self) -> Bool { @role == :paragraph and not @calls_note }

// Paragraphs between two notes belong to the first, unless a page mark, a heading or a call is
// among them.
fn with_whole_notes(take blocks: List<Block>) -> List<Block> {
  var kept = List<Block>()
  for block in take blocks {
    if block.role is :note(_)
        and kept.find_last_where(it => not it.could_be_of_note()) is some(at)
        and kept[at].role is :note(_)
        and kept[at].marks_above == block.marks_above {
      kept[at].text = kept[at..].map(it => it.text).filter(it => not it.is_empty()).join(" ")
      kept.truncate(at + 1)
    }

    kept.push(block)
  }

  kept
}

fn add_page(edit pages: List<Int>, page: Int, line: Int) fails Unreadable {
  if pages.last() is some(last) and page < last {
    fail Unreadable { message: "Line {line} marks page {page}, but it comes after page {last}." }
  }

  if pages.last() != page { pages.push(page) }
}

// What a line is, and its words. `above` is the block on the line above, if that isn't blank.
fn role_of(line: Str, style: NoteStyle, above: Block?) -> (Role, Text) {
  if line.trim_start_chars(ascii_set("#")).strip_prefix(" ") is some(title) and line[0] == '#' {
    return (:heading, tidy(title))
  }

  if marks.note_start(line.trim(), style) is some((number, words))
      and not wraps(above, number)
      and not (line.trim()[0].is_digit() and completes_citation(above, number)) {
    return (:note(number), tidy(words))
  }

  (:paragraph, tidy(line))
}

// Whether a line that begins with this number only goes on from the one above, as "351." does after
// "389 U.S. at".
fn wraps(above: Block?, number: Int) -> Bool {
  block = above else return false
  if block.role == :note(number - 1) { return false }
  not [".", ")", "]", "”", "\""].any(ending => block.text.ends_with(ending))
    and not (block.role == :paragraph and number == 1)
}

// Whether a note breaks off at an abbreviation or inside a parenthesis, and the next line begins
// with a number that's too far from its own to be another note's.
fn completes_citation(above: Block?, number: Int) -> Bool {
  block = above else return false
  :note(own) = block.role else return false
  word = last_word(block.text)
  is_abbreviation = word.ends_with(".") and not ends_sentence(word)
  is_in_parenthesis = block.text.count("(") > block.text.count(")")
  is_unfinished = is_in_parenthesis or (is_abbreviation and word is not "Id." | "Ibid.")
  is_unfinished and (number - own).abs() > 3
}
