// Keeps what a query looked back to when it was written. Its note, or those, may be moved, edited
// or removed before the editor tells the page something that settles it.
import ../rules/arranging { Place, passage_at }
import ../rules/chapter { Chapter, Note, Numbered, Reference, Writing }
import ../rules/reading { cited_in, ids_where }
import ../rules/source { Source, SourceId }
import ./written { form_of }

// `notes` has each pasted note by its number, in order. With no queries, there's nothing to keep.
pub fn as_pasted(notes: Map<Int, Note>, sources: [Source]) -> List<Writing> {
  asked = notes.values().flat_map(queries_in)
  if asked.is_empty() { return [] }
  numbered = notes.map((number, note) => Numbered { number, note })
  known = ids_where(sources, _ => true)
  [Writing { asked, notes: looked_back_to(numbered, asked, sources), known }]
}

// The same for a note that's about to be put at this place. A query that it already had stays with
// its own writing.
pub fn as_typed(chapter: Chapter, place: Place, note: Note) -> List<Writing> {
  passage = passage_at(chapter, place)
  asked = queries_in(note).filter(id => not passage.references().any(it => it.id == id))
  if asked.is_empty() { return [] }

  var numbered = List<Numbered>()
  for it in chapter.passages() {
    number = chapter.first_note + numbered.size
    if it.id == passage.id {
      numbered.push(Numbered { number, note })
      break
    }

    if it.note is some(above) { numbered.push(Numbered { number, note: above }) }
  }

  var known = cited_in(chapter.entries())
  for id in note.references.flat_map(sources_of) { known.add(id) }
  for id in ids_where(chapter.sources, source => source.merged is not none) { known.add(id) }
  [Writing { asked, notes: looked_back_to(numbered, asked, chapter.sources), known: known.keys() }]
}

fn queries_in(note: Note) -> List<Int> {
  note.references.filter(it => it.target is :query(_)).map(it => it.id)
}

fn sources_of(reference: Reference) -> List<SourceId> {
  match reference.target {
    :source(cite, _) => [cite.source]
    :query(query) => query.choices.map(choice => choice.source)
    :notes(_) | :unread => []
  }
}

// The notes that have the `asked` queries, and those that their shorthand depends on.
fn looked_back_to(notes: [Numbered], asked: [Int], sources: [Source]) -> List<Numbered> {
  var is_needed = List.filled(notes.size, false)
  for at, own in notes {
    for reference in own.note.references {
      if reference.target is not :query(_) or not asked.has(reference.id) { continue }
      is_needed[at] = true
      match form_of(reference.written, sources) {
        // An id. that follows no citation offers the last one above.
        some(:id(_)) => {
          from = notes[..at].find_last_where(it => it.note.references.any(is_resolved)) else 0
          is_needed[from..at].fill(true)
        }
        some(:supra(name, target, _)) => {
          for i, it in notes[..at] {
            if it.number == target or has_unread(it.note, name) { is_needed[i] = true }
          }
        }
        else => {}
      }
    }
  }

  var needed = List<Numbered>()
  for at, it in notes {
    if is_needed[at] { needed.push(it) }
  }

  needed
}

fn is_resolved(reference: Reference) -> Bool { reference.target is :source(_, _) }

fn has_unread(note: Note, name: Str) -> Bool {
  note.references.any(it => {
    it.target is :unread and Source { kind: :other, title: it.written }.answers_to(name)
  })
}
