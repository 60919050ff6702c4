// Tells which of a note's citations the editor has left alone. We worded those, so we know what
// they say, even where their words would be misread in the sentence that they now stand in.
import ../parse/found { Found, Mention }
import ../parse/marked_words { is_word_part, marked_in }
import ../parse/quotations { Quotation, is_quoted, quotations_in }
import ../parse/scan { scan }
import ../parse/shorthand { size_before }
import ../parse/span { Span }
import ../print/edition { Citation, SetPassage }
import ../rules/source { Source }
import ../rules/text { shared_around }

// The citations in `text` that aren't left to be read afresh: those that she has left alone, and
// those that she has typed in words that she marked before.
pub fn recognized(passage: SetPassage, text: Str, sources: [Source]) -> List<Found> {
  var all = untouched(passage, text, sources)
  printed = passage.note?.text() else ""
  prose = passage.note.map(note => note.citations.map(it => it.lead) + [note.ending]) else []
  for found in marked_in(text, sources) {
    // Words that were there before stay what they were, until she marks them.
    words = found.span().of(text)
    touched = all.filter(it => it.span().overlaps(found.span()))
    is_added_to = touched.all(it => {
      found.from <= it.from
        and it.to <= found.to
        and it.to - it.from < words.size
        and not printed.contains(words)
    })

    if not is_added_to or prose.any(it => it.contains(words)) { continue }
    all.retain(it => not touched.has(it))
    all.push(found)
  }

  all.sorted_by(it => it.from)
}

// A note's text, and what the page makes of it by itself.
type Reading { text: Str, found: List<Found>, quotations: List<Quotation> }

fn Reading.new(text: Str, sources: [Source]) -> Reading {
  Reading { text, found: scan(text, sources), quotations: quotations_in(text) }
}

fn Reading.quotes(self, span: Span) -> Bool { is_quoted(span, @quotations) }

// The words on either side of a stretch that are read as one citation with it.
fn Reading.taken_with(self, span: Span) -> List<Text> {
  @found.filter(it => it.mention is not :unread and it.span().overlaps(span)).flat_map(it => {
    [Text(@text[min(it.from, span.from)..span.from]), Text(@text[span.to..max(it.to, span.to)])]
  })
}

// A citation as it printed. `span` is where its own `words` were, before any that we `added`.
data Printed {
  mention: Mention,
  words: Text,
  added: Text,
  added_opinion: Text?,
  span: Span,
  // Whether it's an id. that reads the same in any sentence. One doesn't if marking has left it
  // with a pinpoint that we can't read, or after a number.
  is_readable_id: Bool,
}

fn Printed.of(citation: Citation, from: Int, was: Reading, sources: [Source]) -> Printed? {
  mention = try mention_of(citation, sources)
  words = citation.own_words()
  Printed {
    span: Span { from, to: from + words.size },
    is_readable_id: mention is :short(:id(_))
      and was.found.any(it => it.from == from and reads_back(citation, it, sources)),
    mention,
    words,
    added: citation.added_words(),
    added_opinion: citation.added_opinion,
  }
}

fn Printed.is_id(self) -> Bool { @mention is :short(:id(_)) }

// Where the citations of a passage's note stand in `text`, which she has typed in its place.
fn untouched(passage: SetPassage, text: Str, sources: [Source]) -> List<Found> {
  note = passage.note else return []
  before = note.text()
  (was, now) = (Reading(before, sources), Reading(text, sources))
  var kept = List<Found>(), done = 0
  for citation in note.citations {
    from = done + citation.lead.size
    done = from + citation.runs.sum(run => run.text.size)
    printed = Printed.of(citation, from, was, sources) else continue
    if printed.find(was, now, kept.last()?.to else 0) is some(found) { kept.push(found) }
  }

  kept
}

// Where it stands `now`, from this byte on, unless she has changed it or added to it.
fn Printed.find(self, was: Reading, now: Reading, start: Int) -> Found? {
  was_taken = was.taken_with(@span)
  for place in @places(was, now, start) {
    found = @found_at(place, now.text) else continue

    // If it now reads as part of something longer, she has added to it.
    if now.taken_with(place).all(part => part.is_empty() or was_taken.has(part)) { return found }
  }

  none
}

// The stretches from this byte on that have its words, with the likeliest first.
fn Printed.places(self, was: Reading, now: Reading, start: Int) -> List<Span> {
  var places = List<Span>()
  is_id = @is_id()
  for from in start..now.text.size {
    if stands_at(now.text, from, @words, in_any_case: is_id) {
      places.push(Span { from, to: from + @words.size })
    }
  }

  // The same words in a quotation are the quoted writer's, unless that's where she marked them.
  was_quoted = was.quotes(@span)
  if not was_quoted { places.retain(place => not now.quotes(place)) }

  // What we couldn't read for ourselves may have a double, so it's told by what's around it.
  is_marked = was_quoted or (@mention is :full(source, _) and source.marked is not none)
  if is_marked or (is_id and not @is_readable_id) {
    places.sort_by(place => -shared_around(was.text, @span.from, now.text, place.from))
  }

  places
}

// What it's taken for at this place, unless it's an id. that's left to be read afresh.
fn Printed.found_at(self, place: Span, text: Str) -> Found? {
  Span { from, to } = place

  // A parenthesis that we added is still ours if she has left it.
  if not @added.is_empty() and text[to..].starts_with(@added) {
    return Found { mention: @mention, from, to: to + @added.size, opinion: @added_opinion }
  }

  if @is_readable_id { return none }
  Found { mention: @mention, from, to: if @is_id() { size_before(text[to..], text) } else { to } }
}

// Whether an id. that we worded is read as one, with the pinpoint that we gave it.
fn reads_back(citation: Citation, found: Found, sources: [Source]) -> Bool {
  citation.sense is :source(cite, _, choice)
    and found.mention is :short(:id(pin))
    and sources[cite.source].own_pin(pin) == choice.form.pin()
}

// A query reads the same in any sentence.
fn mention_of(citation: Citation, sources: [Source]) -> Mention? {
  :source(_, _, choice) = citation.sense else return none
  match choice.form {
    :full(cite) => :full(sources[cite.source], cite.pin)
    else => :short(choice.form)
  }
}

// Whether these words are at this byte, and aren't just part of a word or a number.
fn stands_at(text: Str, from: Int, words: Str, in_any_case: Bool) -> Bool {
  here = text.bytes[from..].first_items(words.size)
  (here == words.bytes or (in_any_case and here.equals_no_case_ascii(words)))
    and not is_word_part(text.get(from - 1))
    and not (text.get(from + words.size) is some(next) and (is_word_part(next) or next == '('))
}
