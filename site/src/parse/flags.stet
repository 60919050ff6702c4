// A reference that's still in doubt prints in a flag, as in "[query: Id. at 5]", so that nobody
// takes it as settled. The flag may be pasted or typed back in.

const opening = "[query: "
const closing = "]"

pub fn is_flagged(words: Str) -> Bool { words.starts_with(opening) }

pub fn flagged(words: Str) -> Text {
  if is_flagged(words) { words } else { opening + words + closing }
}

pub fn unflagged(words: Str) -> Str { words.strip_prefix(opening)?.trim_suffix(closing) else words }

// The flag that opens `text`, if it's closed. A pinpoint in it may have brackets of its own.
pub fn opening_flag(text: Str) -> Str? {
  if not is_flagged(text) { return none }
  var depth = 0
  for at, byte in text.bytes {
    if byte == '[' { depth += 1 }
    if byte == ']' { depth -= 1 }
    if depth == 0 { return text[..at + closing.size] }
  }

  none
}
