// Marked words that take in one full citation correct its source.
import ../parse/span { Span }
import ../print/wording { in_full, plain }
import ../rules/source { Kind, Source }
import ./marked { marked_source }

// Where the pinpoint is in a source's full form, if it stands there whole.
pub fn place_of_pin(source: Source, pin: Str) -> Span? {
  (with_pin, without) = (plain(in_full(source, pin)), plain(in_full(source)))
  if pin.is_empty() { return none }

  // A pinpoint may repeat a number that comes before it, such as the first page.
  var from = 0
  while from < with_pin.size and with_pin.get(from) == without.get(from) { from += 1 }
  at = with_pin.bytes[from..].find_bytes(pin).map(it => from + it)
    else try with_pin.bytes.find_last_bytes(pin)
  Span { from: at, to: at + pin.size }
}

// A code, a rule or an act has its section where the page read it, whatever is picked. Any other
// work that was taken for a code stops being one when its section is picked as the pinpoint.
pub fn keeps_form(source: Source, has_picked_pin: Bool) -> Bool {
  source.is_act() or (source.has_sections() and (source.is_legislation() or not has_picked_pin))
}

pub fn with_words_around(source: Source, before: Str, after: Str) -> Source {
  (inner_before, inner_after) = source.words_around()
  Source { ..source, marked: :around(before + inner_before, inner_after + after) }
}

// The source in the editor's words. It keeps its volume, and the names that are still its own.
pub fn reworded(was: Source, words: Str, pin: Span?, kind: Kind) -> Source {
  var source = marked_source(
    words,
    pin,
    kind,
    report: if was.is_filing() { "" } else { "{was.volume} {was.start}" },
  )
  if not source.takes_name() { return source }

  // A name that the page took from the start of a citation that it cut short is no name.
  was_cut_short = not words.starts_with(was.heading())
  if source.short_name.is_empty() or not (was_cut_short or source.has_hereinafter()) {
    source.short_name = was.short_name
  }

  if not was_cut_short or not was.heading().starts_with(was.given_name) {
    source.given_name = was.given_name
  }

  Source { ..source, editor_name: was.editor_name }
}
