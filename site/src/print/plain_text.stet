// The chapter and its table as plain text. The chapter can be pasted back in.
import ../rules/authorities { Authority }
import ../rules/source { Kind, Source }
import ./edition { Edition, SetPage }
import ./wording { in_full, plain }

// The notes are written as Markdown's are, which nothing in the prose can be mistaken for.
pub fn chapter_text(edition: Edition) -> Text { edition.pages.map(page_text).join("\n") }

fn page_text(page: SetPage) -> Text {
  var text = "[page {page.number}]\n"
  for paragraph in page.paragraphs() {
    line = paragraph.passages.map(passage => {
      call = if passage.note is some(note) { "[^{note.number}]" } else { "" }
      "{passage.prose.before}{call}{passage.prose.after}"
    })

    text.add("\n{if paragraph.is_heading { "# " } else { "" }}{line.join(" ")}\n")
  }

  notes = page.notes().map(note => "[^{note.number}]: {note.text()}\n").join("")
  if notes.is_empty() { text } else { "{text}\n{notes}" }
}

pub fn table_text(table: [Authority], sources: [Source]) -> Text {
  var text = "Table of Authorities\n"
  for kind, rows in by_kind(table, sources) {
    text.add("\n{kind.heading}\n")
    for row in rows {
      text.add("{plain(in_full(sources[row.source]))}\t{page_list(row.pages)}\n")
    }
  }

  text
}

pub fn by_kind(table: [Authority], sources: [Source]) -> Map<Kind, List<Authority>> {
  table.group_by(row => sources[row.source].filed_kind())
}

// Every page is named. A range or "passim" would hide which of them rely on the authority.
pub fn page_list(pages: [Int]) -> Text { pages.map(page => "{page}").join(", ") }
