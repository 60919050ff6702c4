// The questions that are put to the editor when shorthand can't be followed, and her answers.
import ./chapter { Chapter, Doubt, Query, Reference }
import ./library { in_own_section }
import ./reading { Entry, Form, antecedents, reported_sources, supra_sources }
import ./source { Cite, Source, SourceId }

// Why `form` can't be followed, and what it might mean, with the likeliest first.
pub fn query_for(
  question: Int,
  form: Form,
  note: Int,
  earlier: [Entry],
  sources: [Source],
) -> Query {
  (doubt, choices) = match form {
    :supra(name, target, _) => {
      by_name(supra_sources(name, target, earlier, sources), earlier.filter(e => e.note == target))
    }
    :reporter(name, volume, _) => by_name(reported_sources(name, volume, sources), [])
    else => by_position(antecedents(note, earlier), earlier)
  }

  Query { question, doubt, pin: form.pin(), choices }
}

fn by_name(matches: [SourceId], in_note: [Entry]) -> (Doubt, List<Cite>) {
  if matches.is_empty() {
    return (:unknown_name, latest_cites(in_note).map(cite => Cite { source: cite.source }))
  }

  (:ambiguous_name, matches.map(source => Cite { source }))
}

fn by_position(before: [Entry], earlier: [Entry]) -> (Doubt, List<Cite>) {
  choices = latest_cites(before)
  if not choices.is_empty() { return (:several_sources, choices) }
  (:nothing_before, latest_cites(earlier).first_items(1).list())
}

// The last cite of each source, from the nearest to the farthest.
fn latest_cites(entries: [Entry]) -> List<Cite> {
  var cites = List<Cite>()
  for _, entry in reverse entries {
    cite = entry.cite else continue
    if not cites.any(other => other.source == cite.source) { cites.push(cite) }
  }

  cites
}

// Settles every reference that waits on this question.
pub fn answer(edit chapter: Chapter, question: Int, choice: Cite) {
  for edit page in chapter.pages {
    for edit passage in page.passages {
      if edit passage.note is some(note) {
        for edit reference in note.references {
          settle(edit reference, question, choice, edit chapter.sources)
        }
      }
    }
  }
}

fn settle(edit reference: Reference, question: Int, choice: Cite, edit sources: List<Source>) {
  :query(query) = reference.target else return
  if query.question != question { return }
  cite = in_own_section(edit sources, query.cite_for(choice))
  reference.target = :source(cite, :answered)
}
