// What it takes for an edition to be true to its chapter. Only claims use this.
import ../parse/opinions { opinion_beside }
import ../rules/chapter { Chapter, Note, Reference }
import ../rules/house { Choice, HouseRules, IdWord, honors, points_back }
import ../rules/reading { Form, as_reader_knows, cited_in, follow }
import ../rules/source { Cite, Source }
import ./edition { Citation, SetPassage, typeset }
import ./wording { word_form, word_opinion, word_query }

// The rules that a reader relies on, for any resolved reference as it's finally set.
pub proof fn prints_what_is_meant(
  chapter: Chapter,
  rules: HouseRules,
  at: Size,
  index: Size,
  i: Size,
  cite: Cite,
  prose: Str,
) {
  require chapter.pages.get(at) is some(page)
    and page.passages.get(index) is some(passage)
    and passage.references().get(i)?.cite() == cite
    and passage.note?.prose_after(i) == prose

  spec position = citations_in(chapter.pages[at].passages[index].references()[..i])
  spec entries = chapter.entries()
  spec earlier = entries[..chapter.position_at(at, index) + i]
  spec entry = entries[chapter.position_at(at, index) + i]
  spec known = as_reader_knows(chapter.sources, cited_in(entries))
  claim if typeset(chapter, rules) returns edition {
    edition.pages[at].passages[index].note is some(note)
      and note.citations[position].sense is :source(meant, _, choice)
      and meant == cite
      and follow(choice.form, note.number, earlier, known) is some(reached)
      and reached.has_place_of(cite)
      and (chapter.sources[cite.source].kind != :case
        or gives_opinion(note.citations[position], prose, reached.opinion, cite.opinion))
      and points_back(choice.form, cite.source, note.number, earlier)
      and (earlier.any(it => it.cites(cite.source)) or choice.form == Form.full(cite))
      and entry.kept == chapter.pages[at].passages[index].references()[i].kept
      and honors(choice, entry, earlier, known)
      and entry.follows_in == chapter.pages[at].passages[index].references()[i].follows_in()
      and (not entry.follows_in or choice.form is not :id(_) or entry.kept == :id)
  }

  prove chapter.is_entered(at, index, entries)
}

// A reader goes by the parenthesis directly after a citation, or else by what its form implies.
spec fn gives_opinion(citation: Citation, prose: Str, implied: Text, meant: Text) -> Bool {
  (citation.added_opinion else opinion_beside(prose, meant) else implied) == meant
}

// Whether `set` is the passage at this place. `choices` has one for each reference in the chapter.
pub spec fn is_set_passage(
  set: SetPassage,
  chapter: Chapter,
  at: Int,
  index: Int,
  choices: [Choice?],
  rules: HouseRules,
) -> Bool {
  opaque

  passage = chapter.pages[at].passages[index]
  start = chapter.position_at(at, index)
  set.id == passage.id and set.prose == passage.prose and match (set.note, passage.note) {
    (some(set_note), some(note)) => {
      set_note.number == chapter.number_at(at, index)
        and set_note.citations.all(it => it.note == set_note.number)
        and 0 <= start <= choices.size - note.references.size
        and are_set(
          set_note.citations,
          note,
          choices[start..start + note.references.size],
          chapter.sources,
          rules.id_word,
        )
    }
    (none, none) => true
    else => false
  }
}

// Unread words are set as prose, so they have no citation.
pub spec fn citations_in(references: [Reference]) -> Int {
  references.count(it => it.target is not :unread)
}

pub spec fn are_set(
  citations: [Citation],
  note: Note,
  choices: [Choice?],
  sources: [Source],
  id_word: IdWord,
) -> Bool {
  citations.size == citations_in(note.references) and every i in 0..note.references.size {
    is_set_at(citations, note, i, choices, sources, id_word)
  }
}

pub spec fn is_set_at(
  citations: [Citation],
  note: Note,
  i: Int,
  choices: [Choice?],
  sources: [Source],
  id_word: IdWord,
) -> Bool {
  reference = note.references[i]
  reference.target is :unread
    or (citations.get(citations_in(note.references[..i])) is some(citation)
      and choices.get(i) is some(choice)
      and is_set(citation, reference, note.prose_after(i), choice, sources, id_word))
}

spec fn is_set(
  citation: Citation,
  reference: Reference,
  prose: Str,
  choice: Choice?,
  sources: [Source],
  id_word: IdWord,
) -> Bool {
  citation.id == reference.id and match reference.target {
    :source(cite, origin) => {
      choice is some(own)
        and citation.sense == :source(cite, origin, own)
        and sources.get(cite.source) is some(source)
        and (source.kind != :case or gives_opinion(citation, prose, own.implied, cite.opinion))
        and any starts_sentence: Bool {
          citation.runs
            == word_form(own.form, source, id_word, starts_sentence)
              + word_opinion(citation.added_opinion)
        }
    }
    :query(query) =>
      citation.sense == :query(query) and citation.runs == word_query(reference.written)
    :notes(_) => citation.sense is :notes(_) | :lost
    :unread => false
  }
}
