// Finds the stretches of a note that are in double quotation marks.
import ./span { Span }

// `whole` has the marks, and `inside` is what's between them.
pub data Quotation { whole: Span, inside: Span }

data Opening { mark: Span, is_straight: Bool }

// They're in order, and leave out any that's inside another. A mark that's never closed quotes
// nothing.
pub fn quotations_in(text: Str) -> List<Quotation> {
  var all = List<Quotation>(), open = List<Opening>()
  for at, byte in text.bytes {
    if byte != '"' and byte != "“"[0] { continue }
    words = ["\"", "“", "”"].first_where(it => text[at..].starts_with(it)) else continue
    (mark, is_straight) = (Span { from: at, to: at + words.size }, words == "\"")
    if words == "“"
        or (is_straight and opens(text[..at], text[mark.to..], is_open: not open.is_empty())) {
      open.push(Opening { mark, is_straight })
      continue
    }

    // A curly mark may be closed by a straight one, unless its own is still to come.
    own = open.find_last_where(it => it.is_straight == is_straight)
    if open.is_empty()
        or (own is none and is_straight and text[at..].cut_text("“").0.contains("”")) {
      continue
    }

    depth = own else open.size - 1
    opening = open[depth].mark
    open.truncate(depth)
    all.retain(it => it.whole.from < opening.from)
    all.push(Quotation {
      whole: Span { from: opening.from, to: mark.to },
      inside: Span { from: opening.to, to: mark.from },
    })
  }

  all
}

// A straight mark opens a quotation if it's set off from the words before it. One that's set off
// on both sides closes any that's open.
fn opens(before: Str, after: Str, is_open: Bool) -> Bool {
  is_set_off =
    before.is_empty() or [" ", "(", "[", "—", "–", "‘", "“"].any(it => before.ends_with(it))
  could_close = after.get(0) is none | some(' ' | '.' | ',' | ';' | ':' | ')' | ']')
  is_set_off and not (is_open and could_close)
}

pub fn quotation_at(at: Int, quotations: [Quotation]) -> Quotation? {
  quotations.first_where(it => it.inside.from <= at <= it.inside.to)
}

pub fn is_quoted(span: Span, quotations: [Quotation]) -> Bool {
  quotations.any(it => it.inside.holds(span))
}

// The quotation that ends this text. A title may be in single marks too.
pub fn quotation_ending(text: Str) -> Quotation? {
  if text.ends_with("”") or text.ends_with("\"") {
    return quotations_in(text).last_where(it => it.whole.to == text.size)
  }

  (opening, closing) = if text.ends_with("’") { ("‘", "’") } else { ("'", "'") }
  body = try text.strip_suffix(closing)
  from = try " {body}".bytes.find_last_bytes(" {opening}")
  Quotation {
    whole: Span { from, to: text.size },
    inside: Span { from: from + opening.size, to: body.size },
  }
}
