// An address that the editor types over a source's own corrects that source, and no other.
import ../parse/marked_words { marked_in }
import ../parse/scan { scan }
import ../print/edition { SetNote }
import ../rules/addresses { addresses_in }
import ../rules/library { is_same }
import ../rules/merges { kept_for }
import ../rules/source { Source, SourceId }

// The sources once `text` is typed in place of this note. `in_print` has those that are cited.
pub fn readdressed(
  sources: [Source],
  in_print: Set<SourceId>,
  note: SetNote,
  text: Str,
) -> List<Source> {
  // Only an address changes, and only in a source that the note gave in full.
  claim result.size == sources.size and every id, source in sources {
    result[id] == source
      or (given_in_full(note).has(id)
        and any address: Text { result[id] == source.at_address(address) })
  }

  var corrected = sources.list()
  for id in given_in_full(note) {
    address = typed_over(id, note, text, sources) else continue
    source = sources[id].at_address(address)
    if not is_anothers(source, id, sources, in_print) { corrected[id] = source }
  }

  corrected
}

fn given_in_full(note: SetNote) -> List<SourceId> {
  note.citations.filter_map(citation => {
    if citation.sense is :source(cite, _, choice) and choice.form is :full(_) {
      cite.source
    } else {
      none
    }
  })
}

// The new address that stands where this source's did. The note may cite several works that differ
// only in their addresses, and those are told by their order, unless one has come or gone.
fn typed_over(id: SourceId, note: SetNote, text: Str, sources: [Source]) -> Text? {
  own = try sources[id].address()
  typed = addresses_in(text)
  if typed.has(own) { return none }

  were = given_in_full(note).filter(other => {
    sources[other].address() is not none and is_same(sources[other].at_address(own), sources[id])
  })

  are = typed.filter(address => gives_in_full(text, sources[id].at_address(address)))
  if were.size != are.size { return none }
  address = are[try were.find(id)]
  if addresses_in(note.text()).has(address) { none } else { address }
}

fn gives_in_full(text: Str, source: Source) -> Bool {
  (scan(text, []) + marked_in(text, [source])).any(found => {
    found.mention is :full(typed, _) and is_at_one_address(typed, source)
  })
}

// As with a name, an address that's already another source's makes a citation of that one.
fn is_anothers(wording: Source, id: SourceId, sources: [Source], in_print: Set<SourceId>) -> Bool {
  for other, source in sources {
    kept = kept_for(other, sources)
    if kept != id and in_print.has(kept) and is_at_one_address(source, wording) { return true }
  }

  false
}

fn is_at_one_address(a: Source, b: Source) -> Bool { a.address() == b.address() and is_same(a, b) }
