// "Clean Air Act § 111(d), 42 U.S.C. § 7411(d)" gives one section two numbers. Only the code's is
// read, but an id. after it may go by the act's.
import ../rules/chapter { Reference }
import ../rules/library { names_section, section_of }
import ../rules/reading { Entry, Form }
import ../rules/source { Cite, Source }
import ./flags { unflagged }
import ./found { Found }
import ./written { is_bare_id }

// If this shorthand is an id. whose pinpoint may be in an act's numbers, the places that it means
// by the code's. Otherwise there are none. `references` has one for each of the `earlier` entries.
pub fn doubted_sections(
  form: Form,
  note: Int,
  earlier: [Entry],
  references: [Reference],
  sources: [Source],
) -> List<Cite> {
  claim every cite in result { cite.source < sources.size }

  :id(pin) = form else return []
  if pin.is_empty() { return [] }
  codes = paired_codes(note, earlier, references, sources)
  if not codes.any(it => may_be_acts(pin, sources[it.source])) { return [] }
  codes.map(it => Cite { ..it, pin })
}

// The citations of codes that an id. in this note follows, directly or through bare id.s, and that
// have a section and a comma before them.
fn paired_codes(
  note: Int,
  earlier: [Entry],
  references: [Reference],
  sources: [Source],
) -> List<Cite> {
  claim every cite in result { cite.source < sources.size }

  var codes = List<Cite>(), reach = if earlier.last()?.note == note { note } else { note - 1 }
  for at, entry in reverse earlier {
    if entry.note < reach { break }
    reference = references[at]
    opens_note = earlier.get(at - 1)?.note != entry.note
    before = (if opens_note { "" } else { unflagged(references[at - 1].written) }) + reference.lead
    if is_paired(before, reference.written) {
      codes.extend(could_cite(reference).filter(it => sources[it.source].has_sections()))
    }

    if opens_note and is_bare_id(reference.written) { reach = entry.note - 1 }
  }

  codes
}

// The same doubt for the first stage, which has no references to look back through. It only minds
// the latest citation that isn't a bare id., where `paired_codes` minds all that an id. follows. So
// if a note cites the code again without the act, the next id. is queried, but its section is still
// entered, and lends its edition to citations of it that have none.
pub data LatestCitation { is_paired: Bool = false }

pub fn LatestCitation.pass(edit self, found: Found, text: Str) {
  @is_paired = (@is_paired and found.mention is :short(:id("")))
    or is_paired(text[..found.from], found.span().of(text))
}

pub fn LatestCitation.doubts(self, pin: Str, code: Source) -> Bool {
  @is_paired and may_be_acts(pin, code)
}

// After a paired citation of this code, only a bare id. or the code's own section is sure.
fn may_be_acts(pin: Str, code: Source) -> Bool {
  not pin.is_empty() and not (names_section(code, pin) and section_of(pin) == code.start)
}

// Whether a section and a comma come directly before a code's name, or its id. They may have been
// read or marked as the first of the citation's own `words`.
fn is_paired(before: Str, words: Str) -> Bool {
  if before.strip_suffix(", ") is some(lead) and ends_with_section(lead) { return true }
  name = words[..words.bytes.find_last_bytes("§") else 0].trim_suffix("§")
  name.cut_last_text(", ") is (head, some(rest)) and not rest.is_empty() and ends_with_section(head)
}

fn ends_with_section(text: Str) -> Bool {
  for i, word in text.replace("§", " § ").words().list().reversed() {
    label = word.trim_prefix("(").lower_ascii()
    if label is "§" | "section" | "sections" | "sec." | "secs." { return i > 0 }
    if not is_of_section(word.trim_suffix(",")) { return false }
  }

  false
}

fn is_of_section(word: Str) -> Bool {
  word.get(0) is some('0'..='9' | '(')
    or word.trim_chars(ascii_set("IVXL")).is_empty()
    or word is "and" | "&" | "to" | "through" | "et" | "seq."
}

fn could_cite(reference: Reference) -> List<Cite> {
  match reference.target {
    :source(cite, _) => [cite]
    :query(query) => query.choices
    :notes(_) | :unread => []
  }
}
