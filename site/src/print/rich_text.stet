// The chapter and its table as RTF, which a word processor opens with italics and real footnotes.
import ../rules/authorities { Authority }
import ../rules/source { Source }
import ./edition { Edition, SetNote, SetPage, SetPassage }
import ./plain_text { by_kind, page_list }
import ./wording { Run, in_full }

const heading_style = `\pard\plain\qc\sa240\b\fs28 `
const paragraph_style = `\pard\plain\fi360\sa120\fs24 `
const kind_style = `\pard\plain\sb240\sa60\b\fs24 `

// A hanging indent, and a tab that leads to the right margin with dots.
const authority_style = `\pard\plain\li360\fi-360\tqr\tldot\tx8640\fs24 `

const note_number = `{\super\chftn}`

pub fn rich_text(edition: Edition, table: [Authority], sources: [Source]) -> Text {
  first_note = edition.pages.flat_map(page => page.notes()).first()?.number else 1
  header =
    `\rtf1\ansi\deff0{\fonttbl{\f0\froman Times New Roman;}}\ftnbj\ftnstart` + "{first_note}\n"
  sections = edition.pages.map(page_section) + [table_section(table, sources)]
  group(header + sections.join(`\sect` + "\n"))
}

// Each page is a section, which starts a sheet and numbers it as the table does.
fn page_section(page: SetPage) -> Text {
  var text = `\sectd\pgnrestart\pgnstarts` + "{page.number}" + `{\footer\pard\qc\chpgn\par}` + "\n"
  for paragraph in page.paragraphs() {
    style = if paragraph.is_heading { heading_style } else { paragraph_style }
    text.add(line(style, paragraph.passages.map(passage_text).join(" ")))
  }

  text
}

fn passage_text(passage: SetPassage) -> Text {
  note = if passage.note is some(note) { footnote(note) } else { "" }
  escaped(passage.prose.before) + note + escaped(passage.prose.after)
}

fn footnote(note: SetNote) -> Text {
  body = note.citations.map(it => escaped(it.lead) + runs_text(it.runs)).join("")
  note_number + group(`\footnote\pard\plain\fs20 ` + "{note_number} {body}{escaped(note.ending)}")
}

fn table_section(table: [Authority], sources: [Source]) -> Text {
  var text = `\sectd` + "\n" + line(heading_style, "Table of Authorities")
  for kind, rows in by_kind(table, sources) {
    text.add(line(kind_style, kind.heading))
    for row in rows {
      name = runs_text(in_full(sources[row.source]))
      text.add(line(authority_style, name + `\tab ` + page_list(row.pages)))
    }
  }

  text
}

fn line(style: Str, text: Str) -> Text { style + text + `\par` + "\n" }

fn group(text: Str) -> Text { `{` + text + `}` }

fn runs_text(runs: [Run]) -> Text {
  runs
    .map(run => if run.is_italic { group(`\i ` + escaped(run.text)) } else { escaped(run.text) })
    .join("")
}

// Anything but printable ASCII is written as a signed UTF-16 unit, with "?" for older readers.
fn escaped(text: Str) -> Text {
  var out = ""
  for unit in text.to_utf16() {
    code = Int(unit)
    if not (32 <= code < 127) {
      out.add(`\u` + "{if code < 32768 { code } else { code - 65536 }}?")
      continue
    }

    byte = u8(code)
    if byte is '\\' | '{' | '}' { out.push('\\') }
    out.push(byte)
  }

  out
}
