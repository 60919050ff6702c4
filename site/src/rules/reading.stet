// How a careful reader follows a citation. She sees its form and what came before it, and she
// never guesses: if it could mean two sources, it means none until the editor says which.
import ./source { Cite, Source, SourceId, majority }
import ./text { spelling_key }

// A citation as it stands on the page. An empty pinpoint is one that isn't written.
pub type Form =
  | full(Cite)
  | id(pin: Text)
  | supra(name: Text, note: Int?, pin: Text)
  | reporter(name: Text, volume: Text, pin: Text)

// Which of the four forms a citation has, whatever its words are.
pub type Shape = full | id | supra | reporter

pub fn Form.shape(self) -> Shape {
  match self {
    :full(_) => :full
    :id(_) => :id
    :supra(_, _, _) => :supra
    :reporter(_, _, _) => :reporter
  }
}

pub fn Form.pin(self) -> Text {
  match self {
    :full(cite) => cite.pin
    :id(pin) | :supra(_, _, pin) | :reporter(_, _, pin) => pin
  }
}

pub fn Form.name(self) -> Text {
  match self {
    :supra(name, _, _) | :reporter(name, _, _) => name
    :full(_) | :id(_) => ""
  }
}

// One reference, with where it stands. It has no cite if it's in doubt, if it can't be read, or if
// it points to a note and not to a source. `kept` is the form that the editor has kept for it.
// It `follows_in` if it comes directly after an "In" that opens a sentence.
pub data Entry { note: Int, page: Int, cite: Cite?, kept: Shape? = none, follows_in: Bool = false }

pub fn Entry.cites(self, source: SourceId) -> Bool { @cite is some(cite) and cite.source == source }

pub spec fn Entry.is_within(self, source_count: Int) -> Bool {
  if @cite is some(cite) { cite.source < source_count }
}

pub fn cited_in(entries: [Entry]) -> Set<SourceId> {
  claim every source: SourceId {
    result.has(source) == entries.any(entry => entry.cites(source))
  }

  Set.of(entries.filter_map(entry => entry.cite?.source))
}

// A source that's no longer cited is left blank, since no reader could confuse another with it.
pub fn as_reader_knows(sources: [Source], cited: Set<SourceId>) -> List<Source> {
  // No source that's cited is hidden from her, where its name could clash unnoticed.
  claim result.size == sources.size and every id, source in sources {
    if cited.has(id) { result[id] == source }
  }

  var known = List<Source>()
  for id, source in sources {
    known.push(if cited.has(id) { source } else { Source { kind: :other } })
  }

  known
}

spec fn has_name(source: Source, name: Str) -> Bool {
  source.is_called(name) or source.answers_to(name)
}

spec fn stays_in_note(
  found: SourceId,
  name: Str,
  note: Int?,
  earlier: [Entry],
  sources: [Source],
) -> Bool {
  is_there = name.is_empty() or any entry in earlier {
    entry.note == note
      and entry.cite is some(cite)
      and sources.get(cite.source) is some(source)
      and has_name(source, name)
  }

  if is_there {
    any entry in earlier { entry.note == note and entry.cites(found) }
  }
}

// What `form` means in the note with this number, after the references in `earlier`, if no
// parenthesis names its opinion.
pub fn follow(form: Form, note: Int, earlier: [Entry], sources: [Source]) -> Cite? {
  // An id. that follows several sources is left in doubt.
  claim if form is :id(_) and result is some(cite) {
    every entry in antecedents(note, earlier) { entry.cite?.source == cite.source }
  }

  // No pinpoint that's written is ever changed.
  claim if result is some(cite) { form.pin().is_empty() or cite.pin == form.pin() }

  // An id. means the opinion that it follows, and any other form means the Court's.
  claim if result is some(cite) {
    cite.opinion
      == if form is :id(_) { antecedents(note, earlier).last()?.cite?.opinion } else { majority }
  }

  // A name never leads to a source that doesn't go by it, nor a volume to one that isn't in it.
  claim if form is :supra(name, _, _) and not name.is_empty() and result is some(cite) {
    has_name(sources[cite.source], name)
  }

  claim if form is :reporter(name, volume, _) and result is some(cite) {
    spelling_key(sources[cite.source].volume) == spelling_key(volume)
      and not sources[cite.source].is_filing()
      and (name.is_empty()
        or sources[cite.source].title.is_empty()
        or has_name(sources[cite.source], name))
  }

  // With only a volume to go by, she isn't led to a page that's outside the case, or to a case that
  // the author calls something else.
  claim if form is :reporter(name, _, pin) and result is some(cite) {
    found = sources[cite.source]
    if name.is_empty() or not has_name(found, name) {
      not found.begins_after(pin)
        and (name.is_empty() or found.given_name.is_empty() or found.given_name == name)
    }
  }

  // A supra is never followed past a note that has a source of that name.
  claim if form is :supra(name, target, _) and result is some(cite) {
    stays_in_note(cite.source, name, target, earlier, sources)
  }

  match form {
    :full(cite) => cite.in_opinion(majority)
    :id(pin) => follow_id(pin, antecedents(note, earlier))
    :supra(name, target, pin) => {
      Cite { source: try only(supra_sources(name, target, earlier, sources)), pin }
    }
    :reporter(name, volume, pin) => {
      Cite { source: try only(reported_sources(name, volume, pin, sources)), pin }
    }
  }
}

// What an id. follows: the references so far in its own note, or else those of the note before.
pub fn antecedents(note: Int, earlier: [Entry]) -> List<Entry> {
  claim every entry in result { earlier.has(entry) and note - 1 <= entry.note <= note }
  claim every entry in earlier {
    if entry.note == note { result.has(entry) }
  }

  claim if every entry in earlier { entry.note != note } {
    every entry in earlier {
      if entry.note == note - 1 { result.has(entry) }
    }
  }

  own = earlier.filter(entry => entry.note == note)
  if own.is_empty() { earlier.filter(entry => entry.note == note - 1) } else { own }
}

pub fn follow_id(pin: Str, before: [Entry]) -> Cite? {
  // An id. that follows several sources, none, or anything in doubt is never resolved.
  claim if result is some(cite) {
    before.size > 0 and every entry in before { entry.cites(cite.source) }
  }

  // Any other is resolved, and carries the last pinpoint forward unless it has its own.
  claim if before.last()?.cite is some(last) and before.all(entry => entry.cites(last.source)) {
    result is some(cite) and cite.pin == (if pin.is_empty() { last.pin } else { pin })
  }

  last = try (try before.last()).cite
  if not before.all(entry => entry.cites(last.source)) { return none }
  Cite { ..last, pin: if pin.is_empty() { last.pin } else { pin } }
}

// The sources that a supra could mean. Note numbers go stale as a chapter is revised, so if the
// note has nothing by that name, the whole chapter is searched for it.
pub fn supra_sources(
  name: Str,
  target: Int?,
  earlier: [Entry],
  sources: [Source],
) -> List<SourceId> {
  claim every id in result { stays_in_note(id, name, target, earlier, sources) }

  in_note = earlier.filter(entry => entry.note == target)
  cited = distinct(in_note.filter_map(entry => entry.cite?.source))
  prove every entry in earlier {
    if entry.note == target and entry.cite is some(cite) { cited.has(cite.source) }
  }

  if name.is_empty() {
    return if in_note.all(entry => entry.cite is not none) { cited } else { [] }
  }

  found = named(name, cited, sources)
  if found.is_empty() { named(name, ids_where(sources, _ => true), sources) } else { found }
}

// The cases that "Katz, 389 U.S. at 351" could mean. A case that was cited with no name, since the
// text above gave it, answers to any until the author has used one.
pub fn reported_sources(name: Str, volume: Str, pin: Str, sources: [Source]) -> List<SourceId> {
  key = spelling_key(volume)
  in_volume = ids_where(sources, source => {
    source.volume.first_bytes(2) == volume.first_bytes(2)
      and spelling_key(source.volume) == key
      and not source.is_filing()
  })

  has_page = in_volume.filter(id => not sources[id].begins_after(pin))
  if name.is_empty() { return has_page }

  found = named(name, in_volume, sources)
  if not found.is_empty() { return found }
  has_page.filter(id => {
    sources[id].title.is_empty()
      and (sources[id].given_name.is_empty() or sources[id].given_name == name)
  })
}

// A source's own short name comes first, so that "Solove" isn't also "Solove & Hartzog".
fn named(name: Str, among: [SourceId], sources: [Source]) -> List<SourceId> {
  claim every id in result { among.has(id) and has_name(sources[id], name) }
  claim every id in among {
    if sources.get(id) is some(source) and has_name(source, name) { result.size > 0 }
  }

  exact = among.filter(id => sources[id].is_called(name))
  if exact.is_empty() { among.filter(id => sources[id].answers_to(name)) } else { exact }
}

pub fn ids_where(sources: [Source], is_wanted: fn(Source) -> Bool) -> List<SourceId> {
  claim every id in result { id < sources.size and is_wanted(sources[id]) }

  var ids = List<SourceId>()
  for id, source in sources {
    if is_wanted(source) { ids.push(id) }
  }

  ids
}

fn distinct(ids: [SourceId]) -> List<SourceId> {
  claim every id: SourceId { result.has(id) == ids.has(id) }

  var found = List<SourceId>()
  for id in ids {
    if not found.has(id) { found.push(id) }
  }

  found
}

fn only(ids: [SourceId]) -> SourceId? {
  if ids.size == 1 { ids[0] } else { none }
}
