// The marks that give pasted text its structure: page marks, the numbers that begin notes, and the
// calls to those notes.
import unicode
import ./cursor { Cursor }
import ./shorthand { note_number }

// Leaves one plain space between words, in place of tabs, line breaks and no-break spaces.
pub fn tidy(text: Str) -> Text { unicode.words(text).map(word => Text(word)).join(" ") }

// Drops Markdown's italics, which would hide "*Id.*". The star of a page such as "*3" stays, and so
// does a mark that closes nothing, as at the end of a web address.
pub fn without_emphasis(text: Str) -> Text {
  (emphasis, openings) = (ascii_set("*_"), ascii_set("([\""))
  var kept = List<Text>(), open: u8? = none
  for word in text.split(' ') {
    unbracketed = (word.cut_last_text("—").1 else word).trim_prefix("“").trim_start_chars(openings)
    core = unbracketed.trim_start_chars(emphasis)
    if core.size < unbracketed.size
        and core.get(0) is some(first)
        and first is not '.' | ',' | ';' | ')' {
      open = unbracketed[0]
    }

    is_opening = core.get(0) is some('a'..='z' | 'A'..='Z')
    rest = if is_opening { word[..word.size - unbracketed.size] + core } else { Text(word) }
    body = rest.trim_end_chars(ascii_set(".,;:)"))
    bare = body.trim_end_chars(emphasis)
    is_closing = not bare.is_empty() and open is not none and body.bytes.last() == open
    if is_closing { open = none }
    kept.push(if is_closing { bare + rest[body.size..] } else { rest })
  }

  kept.join(" ")
}

// Reads a line such as "[page 41]", "p. 41" or "--- 41 ---".
pub fn page_mark(line: Str) -> Int? {
  inside = line.trim_chars(ascii_set("[]-=* ")).lower_ascii()
  labeled = inside.strip_prefix("page") else inside.strip_prefix("p.")
  digits = labeled else (if line.get(0) is some('-' | '=' | '*') { inside[..] } else { "" })
  if digits.size > 7 { return none }
  Int(try digits.trim().parse_digits(10))
}

// A text that has Markdown's notes has no others, so its numbered lists are left alone.
pub type NoteStyle = markdown | plain

pub fn note_style(text: Str) -> NoteStyle {
  if text.lines().any(line => note_start(line, :markdown) is not none) { :markdown } else { :plain }
}

// Reads a line that begins "3. ", "[3] ", "³ " or "[^3]: ", and gives the number and the rest.
pub fn note_start(line: Str, style: NoteStyle) -> (Int, Str)? {
  var cursor = Cursor { rest: line }
  if call(edit cursor, style) is some(number) {
    if not cursor.skip(":") and style == :markdown { return none }
    return (number, cursor.rest.trim())
  }

  if style == :markdown { return none }
  number = try note_number(try cursor.number())
  if cursor.skip_any([". ", ") ", "\t", ".\t"]) { (number, cursor.rest.trim()) } else { none }
}

// Reads a call to a note: "[3]", "[^3]" or "³".
pub fn call(edit cursor: Cursor, style: NoteStyle) -> Int? {
  var ahead = copy cursor
  digits = if ahead.skip("[^") or (style == :plain and ahead.skip("[")) {
    inside = try ahead.number()
    if ahead.skip("]") { inside } else { "" }
  } else {
    if style == :plain { raised_digits(edit ahead) } else { "" }
  }

  number = try note_number(digits)
  cursor.rest = ahead.rest
  number
}

const superscripts: List<Text> = ["⁰", "¹", "²", "³", "⁴", "⁵", "⁶", "⁷", "⁸", "⁹"]

fn raised_digits(edit cursor: Cursor) -> Text {
  var digits = ""
  while superscripts.find_where(digit => cursor.rest.starts_with(digit)) is some(value) {
    cursor.skip(superscripts[value])
    digits.add("{value}")
  }

  digits
}
