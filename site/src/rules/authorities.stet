// The table of authorities: each source that's cited, and every page that relies on it.
import extra/text_order
import ./chapter { Chapter, Page, Reference }
import ./source { Source, SourceId }
import ./text { last_word, without_marks }

pub data Authority { key source: SourceId, pages: List<Int> }

// Some note on this page has a reference, in whatever form, that's resolved to this source.
spec fn relies_on(page: Page, source: SourceId) -> Bool {
  any passage in page.passages {
    passage.note is some(note) and any reference in note.references {
      reference.target is :source(cite, _) and cite.source == source
    }
  }
}

pub fn table_of_authorities(chapter: Chapter) -> List<Authority> {
  // No page is listed that doesn't rely on the authority, and no authority that no page relies on.
  claim every row in result {
    row.pages.size > 0 and every number in row.pages {
      any page in chapter.pages { page.number == number and relies_on(page, row.source) }
    }
  }

  // No page that does is left out.
  claim every source in 0..chapter.sources.size {
    every page in chapter.pages {
      if relies_on(page, source) {
        any row in result { row.source == source and row.pages.has(page.number) }
      }
    }
  }

  // No authority is listed twice.
  claim every i, row in result {
    every j, other in result { i == j or row.source != other.source }
  }

  // An authority's pages are in order, and each is listed once.
  claim if chapter.is_in_order() {
    every row in result {
      every at, number in row.pages {
        every earlier in 0..at { row.pages[earlier] < number }
      }
    }
  }

  var rows = List<Authority>()
  for source in 0..chapter.sources.size {
    pages = pages_citing(chapter, source)
    if not pages.is_empty() { rows.push(Authority { source, pages }) }
  }

  keys = chapter.sources.map(filing_key)
  rows.sort_by(row => (Int(chapter.sources[row.source].filed_kind()), keys[row.source][..]))
  rows
}

fn pages_citing(chapter: Chapter, source: SourceId) -> List<Int> {
  chapter.pages.filter_map(page => if cites(page, source) { page.number } else { none })
}

fn cites(page: Page, source: SourceId) -> Bool {
  claim result == relies_on(page, source)

  page.passages.any(passage => passage.references().any(reference => points_to(reference, source)))
}

fn points_to(reference: Reference, source: SourceId) -> Bool {
  reference.target is :source(cite, _) and cite.source == source
}

// A work is filed under its first author's surname, and legislation under its code and section.
fn filing_key(source: Source) -> Text {
  if source.is_legislation() {
    return text_order.sort_key("{source.title} {section_key(source.start)}")
  }

  first_author = source.author.cut(',').0.cut_text(" & ").0.cut_text(" et al").0
  surname = last_word(first_author)
  text_order.sort_key(
    "{surname} {without_marks(source.heading())} {source.volume} {source.start}".trim()
  )
}

// Articles come before amendments, and each goes by its number, so that V comes before IX.
fn section_key(section: Str) -> Text {
  (unit, some(numeral)) = section.cut(' ') else return section
  if unit is not "art." | "amend." { return section }
  "{if unit == "art." { "a" } else { "b" }} {numeral.to_int() else roman_value(numeral)}"
}

fn roman_value(numeral: Str) -> Int {
  values = numeral.bytes.map(roman_digit)
  var total = 0
  for i, value in values {
    total += if values.get(i + 1) is some(next) and next > value { -value } else { value }
  }

  total
}

table roman_digit(letter: u8) -> Int {
  'I'  => 1
  'V'  => 5
  'X'  => 10
  'L'  => 50
  else => 0
}
