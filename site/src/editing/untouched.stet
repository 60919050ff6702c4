// Tells which of a note's citations the editor has left alone. We worded those, so we know what
// they say, even where their words would be misread in the sentence that they now stand in.
import ../parse/found { Found, Mention }
import ../parse/layout { Layout, Placed, lay_out }
import ../parse/marked_words { is_word_part, marked_in }
import ../parse/quotations { is_quoted, quotations_in }
import ../parse/scan { scan }
import ../parse/shorthand { size_before }
import ../parse/span { Span }
import ../print/edition { Citation, SetPassage }
import ../print/wording { plain, word_opinion }
import ../rules/chapter { Note }
import ../rules/source { Source }

// The citations in `text` that aren't left to be read afresh: those that she has left alone, and
// those that she has typed in words that she marked before.
pub fn recognized(passage: SetPassage, text: Str, sources: [Source]) -> List<Found> {
  var all = untouched(passage, text, sources)
  printed = passage.note?.text() else ""
  prose = passage.note.map(note => note.citations.map(it => it.lead) + [note.ending]) else []
  for found in marked_in(text, sources) {
    // Words that were there before stay what they were, until she marks them.
    words = text[found.from..found.to]
    touched = all.filter(it => it.from < found.to and found.from < it.to)
    is_added_to = touched.all(it => {
      found.from <= it.from
        and it.to <= found.to
        and it.to - it.from < words.size
        and not printed.contains(words)
    })

    if not is_added_to or prose.any(it => it.contains(words)) { continue }
    all.retain(it => not touched.has(it))
    all.push(found)
  }

  all.sorted_by(it => it.from)
}

// Where the citations of a passage's note stand in `text`, which she has typed in its place.
fn untouched(passage: SetPassage, text: Str, sources: [Source]) -> List<Found> {
  note = passage.note else return []
  printed = note.text()
  (was_read, is_read) = (scan(printed, sources), scan(text, sources))
  (were_quoted, quotations) = (quotations_in(printed), quotations_in(text))
  var kept = List<Found>(), done = 0
  for citation in note.citations {
    added = plain(word_opinion(citation.added_opinion))
    words = Text(citation.text().trim_suffix(added))
    start = done + citation.lead.size
    done = start + words.size + added.size
    mention = mention_of(citation, sources) else continue
    was_taken = taken_in(printed, was_read, start, start + words.size)
    is_id = mention is :short(:id(_))
    is_readable = was_read.any(it => it.from == start and reads_back(citation, it, sources))
    var places = List<Int>()
    for from in (kept.last()?.to else 0)..text.size {
      if stands_at(text, from, words, in_any_case: is_id) { places.push(from) }
    }

    // The same words in a quotation are the quoted writer's, unless that's where she marked them.
    was_quoted = is_quoted(Span { from: start, to: start + words.size }, were_quoted)
    places.retain(
      from => was_quoted or not is_quoted(Span { from, to: from + words.size }, quotations)
    )

    // What we couldn't read for ourselves may have a double, so it's told by what's around it.
    is_marked = was_quoted or (mention is :full(source, _) and source.marked is not none)
    if is_marked or (is_id and not is_readable) {
      places.sort_by(from => -likeness(printed, start, text, from))
    }

    for from in places {
      // A parenthesis that we added is still ours if she has left it.
      to = from + words.size
      found = if not added.is_empty() and text[to..].starts_with(added) {
        Found { mention, from, to: to + added.size, opinion: citation.added_opinion }
      } else {
        // An id. reads the same in any sentence, unless marking has left it with a pinpoint that we
        // can't read, or after a number.
        if is_id and is_readable { continue }
        Found { mention, from, to: if is_id { size_before(text[to..], text) } else { to } }
      }

      // If it now reads as part of something longer, she has added to it.
      taken = taken_in(text, is_read, from, to)
      if taken.all(part => part.is_empty() or was_taken.has(part)) {
        kept.push(found)
        break
      }
    }
  }

  kept
}

// Each kept citation that she has left alone, by the id that it has in the `typed` note.
pub fn still_kept(was: Note, printed: [Citation], typed: Note) -> Map<Int, Citation> {
  var kept = Map<Int, Citation>()
  if printed.all(it => it.kept is none) { return kept }

  before = lay_out(was, i => {
    reference = was.references[i]
    printed.first_where(it => it.id == reference.id)?.text() else reference.written
  })

  after = lay_out(typed, i => typed.references[i].written)
  for citation in printed.filter(it => it.kept is not none) {
    if successor(citation, before, after) is some(id) { kept[id] = citation }
  }

  kept
}

// A citation may have doubles in its note. If one has come or gone, they're told by what's around
// them, so that her choice never passes to another.
fn successor(citation: Citation, before: Layout, after: Layout) -> Int? {
  (were, are) = (doubles(citation, before), doubles(citation, after))
  if were.size == are.size {
    return are[try were.find_where(it => it.reference.id == citation.id)].reference.id
  }

  pairs = were
    .flat_map(was => are.map(now => (was, now)))
    .sorted_by(((was, now)) => -likeness(before.text, was.span.from, after.text, now.span.from))
  var paired = Set<Int>()
  for (was, now) in pairs {
    if paired.has(was.reference.id) or paired.has(now.reference.id) { continue }
    if was.reference.id == citation.id { return now.reference.id }
    paired.add(was.reference.id)
    paired.add(now.reference.id)
  }

  none
}

// The references to a citation's source that have its words, whatever opinion is named after them.
// Shorthand with no name takes its capital from its sentence.
fn doubles(citation: Citation, layout: Layout) -> List<Placed> {
  :source(cite, _, choice) = citation.sense else return []
  added = plain(word_opinion(citation.added_opinion))
  words = Text(citation.text().trim_suffix(added))
  in_any_case = choice.form is :id(_) | :supra("", _, _)
  layout.placed.filter(it => {
    own = it.span.of(layout.text).trim_suffix(added)
    it.reference.cite()?.source == cite.source
      and (own == words or (in_any_case and own.equals_no_case_ascii(words)))
  })
}

// How many bytes in a row two texts share, on either side of a point in each.
fn likeness(a: Str, at_a: Int, b: Str, at_b: Int) -> Int {
  var before = 0, after = 0
  while before < min(at_a, at_b) and a[at_a - before - 1] == b[at_b - before - 1] { before += 1 }
  while at_a + after < a.size and a.get(at_a + after) == b.get(at_b + after) { after += 1 }
  before + after
}

// Whether an id. that we worded is read as one, with the pinpoint that we gave it.
fn reads_back(citation: Citation, found: Found, sources: [Source]) -> Bool {
  citation.sense is :source(cite, _, choice)
    and found.mention is :short(:id(pin))
    and sources[cite.source].own_pin(pin) == choice.form.pin()
}

// A query reads the same in any sentence.
fn mention_of(citation: Citation, sources: [Source]) -> Mention? {
  :source(_, _, choice) = citation.sense else return none
  match choice.form {
    :full(cite) => :full(sources[cite.source], cite.pin)
    else => :short(choice.form)
  }
}

// Whether these words are at this byte, and aren't just part of a word or a number.
fn stands_at(text: Str, from: Int, words: Str, in_any_case: Bool) -> Bool {
  here = text.bytes[from..].first_items(words.size)
  (here == words.bytes or (in_any_case and here.equals_no_case_ascii(words)))
    and not is_word_part(text.get(from - 1))
    and not (text.get(from + words.size) is some(next) and (is_word_part(next) or next == '('))
}

// The words on either side of a stretch of text that are read as one citation with it.
fn taken_in(text: Str, found: [Found], from: Int, to: Int) -> List<Text> {
  found
    .filter(it => it.mention is not :unread and it.from < to and from < it.to)
    .flat_map(it => [Text(text[min(it.from, from)..from]), Text(text[to..max(it.to, to)])])
}
