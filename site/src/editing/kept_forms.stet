// Carries the forms that the editor has kept over an edit of their note.
import ../parse/layout { Layout, Placed, lay_out }
import ../print/edition { Citation }
import ../rules/chapter { Note }
import ../rules/text { shared_around }

// Each kept citation that she has left alone, by the id that it has in the `typed` note.
pub fn still_kept(was: Note, printed: [Citation], typed: Note) -> Map<Int, Citation> {
  var kept = Map<Int, Citation>()
  if printed.all(it => it.kept is none) { return kept }

  before = lay_out(was, i => {
    reference = was.references[i]
    printed.first_where(it => it.id == reference.id)?.text() else reference.written
  })

  after = lay_out(typed, i => typed.references[i].written)
  for citation in printed.filter(it => it.kept is not none) {
    if successor(citation, before, after) is some(id) { kept[id] = citation }
  }

  kept
}

// A citation may have doubles in its note. If one has come or gone, they're told by what's around
// them, so that her choice never passes to another.
fn successor(citation: Citation, before: Layout, after: Layout) -> Int? {
  (were, are) = (doubles(citation, before), doubles(citation, after))
  if were.size == are.size {
    return are[try were.find_where(it => it.reference.id == citation.id)].reference.id
  }

  pairs = were
    .flat_map(was => are.map(now => (was, now)))
    .sorted_by(
      ((was, now)) => -shared_around(before.text, was.span.from, after.text, now.span.from)
    )
  var paired = Set<Int>()
  for (was, now) in pairs {
    if paired.has(was.reference.id) or paired.has(now.reference.id) { continue }
    if was.reference.id == citation.id { return now.reference.id }
    paired.add(was.reference.id)
    paired.add(now.reference.id)
  }

  none
}

// The references to a citation's source that have its words, whatever opinion is named after them.
// Shorthand with no name takes its capital from its sentence.
fn doubles(citation: Citation, layout: Layout) -> List<Placed> {
  :source(cite, _, choice) = citation.sense else return []
  (words, added) = (citation.own_words(), citation.added_words())
  in_any_case = choice.form is :id(_) | :supra("", _, _)
  layout.placed.filter(it => {
    own = it.span.of(layout.text).trim_suffix(added)
    it.reference.cite()?.source == cite.source
      and (own == words or (in_any_case and own.equals_no_case_ascii(words)))
  })
}
