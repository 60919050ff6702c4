// Tells which of a note's citations the editor has left alone. We worded those, so we know what
// they say, even where their words would be misread in the sentence that they now stand in.
import ./parse/scan { Found, Mention, scan }
import ./print/edition { Citation, SetPassage }
import ./rules/source { Source }

// Where the citations of a passage's note stand in `text`, which she has typed in its place.
pub fn untouched(passage: SetPassage, text: Str, sources: [Source]) -> List<Found> {
  note = passage.note else return []
  printed = note.text()
  (was_read, is_read) = (scan(printed, sources), scan(text, sources))
  var kept = List<Found>(), done = 0
  for citation in note.citations {
    words = citation.text()
    done += citation.lead.size + words.size
    mention = mention_of(citation, sources) else continue
    was_taken = taken_in(printed, was_read, done - words.size, done)
    for from in (kept.last()?.to else 0)..text.size {
      if not stands_at(text, from, words) { continue }

      // If it now reads as part of something longer, she has added to it.
      taken = taken_in(text, is_read, from, from + words.size)
      if taken.all(part => part.is_empty() or was_taken.has(part)) {
        kept.push(Found { mention, from, to: from + words.size })
        break
      }
    }
  }

  kept
}

// An id. and a query read the same in any sentence.
fn mention_of(citation: Citation, sources: [Source]) -> Mention? {
  :source(_, _, choice) = citation.sense else return none
  match choice.form {
    :full(cite) => :full(sources[cite.source], cite.pin)
    :id(_) => none
    else => :short(choice.form)
  }
}

// Whether these words are at this byte, and aren't just part of a word or a number.
fn stands_at(text: Str, from: Int, words: Str) -> Bool {
  text.bytes[from..].starts_with(words)
    and (from == 0 or not is_word_part(text[from - 1]))
    and not (text.get(from + words.size) is some(next) and (is_word_part(next) or next == '('))
}

fn is_word_part(byte: u8) -> Bool { byte is 'a'..='z' | 'A'..='Z' | '0'..='9' }

// The words on either side of a stretch of text that are read as one citation with it.
fn taken_in(text: Str, found: [Found], from: Int, to: Int) -> List<Text> {
  found
    .filter(it => it.mention is not :unread and it.from < to and from < it.to)
    .flat_map(it => [Text(text[min(it.from, from)..from]), Text(text[to..max(it.to, to)])])
}
