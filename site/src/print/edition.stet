// A chapter as it prints under the house rules, with its notes numbered and its shorthand written
// afresh. Everything that the page shows or exports is read from this.
import ../parse/opinions { opinion_beside }
import ../parse/pointers { pointer_before }
import ../parse/shorthand { bare_numbers, opens_sentence }
import ../parse/words
import ../rules/chapter { Chapter, Note, Origin, Prose, Query, Reference, notes_in, references_in }
import ../rules/house { Choice, HouseRules, IdWord, choose_forms }
import ../rules/reading { Shape, as_reader_knows, cited_in }
import ../rules/source { Cite, Source }
import ../rules/text { last_word }
import ./faithful { are_set, citations_in, is_set_at, is_set_passage }
import ./wording { Run, plain, word_bare_notes, word_form, word_notes, word_opinion, word_query }

pub data Edition { pages: List<SetPage> }
pub data SetPage { key number: Int, passages: List<SetPassage> }
pub data SetPassage { key id: Int, prose: Prose, note: SetNote? }
pub data SetNote { number: Int, pasted_as: Int?, citations: List<Citation>, ending: Text }

// A reference as it prints, after the prose in `lead`. `note` is the number of the note it's in.
// If we had to name its opinion, `added_opinion` has that, and the runs end with its parenthesis.
pub data Citation {
  key id: Int,
  note: Int,
  lead: Text,
  runs: List<Run>,
  written: Text,
  sense: Sense,
  added_opinion: Text?,
  // The form that the editor has kept, which it has unless that would mislead here.
  kept: Shape?,
}

// A reference is `lost` if it pointed to notes, and none of them is there.
pub type Sense = source(Cite, Origin, Choice) | notes(List<Int>) | query(Query) | lost

pub fn Citation.text(self) -> Text { plain(@runs) }

// Its text is its own words, and then any parenthesis that we added for its opinion.
pub fn Citation.own_words(self) -> Text { @text().trim_suffix(@added_words()) }
pub fn Citation.added_words(self) -> Text { plain(word_opinion(@added_opinion)) }

pub fn Citation.cite(self) -> Cite? {
  if @sense is :source(cite, _, _) { cite } else { none }
}

pub fn Citation.needs_editor(self) -> Bool { @sense is :query(_) | :lost }

// Whether it now reads differently from what the author wrote.
pub fn Citation.is_rewritten(self) -> Bool { not @needs_editor() and @text() != @written }

// Whether it's kept in a form that can't be used where it now stands.
pub fn Citation.has_given_way(self) -> Bool {
  @kept is some(shape) and @sense is :source(_, _, choice) and choice.form.shape() != shape
}

pub fn SetNote.text(self) -> Text { text_of(@citations) + @ending }

fn text_of(citations: [Citation]) -> Text {
  citations.map(citation => citation.lead + citation.text()).join("")
}

pub fn SetPage.notes(self) -> List<SetNote> { @passages.filter_map(passage => passage.note) }

pub data Paragraph { is_heading: Bool, passages: List<SetPassage> }

// A passage runs on from the one before, unless that's a heading or there's none.
pub fn SetPage.paragraphs(self) -> List<Paragraph> {
  var paragraphs = List<Paragraph>()
  for passage in @passages {
    if passage.prose.setting != :run_on or paragraphs.last()?.is_heading != false {
      paragraphs.push(Paragraph { is_heading: passage.prose.setting == :heading, passages: [] })
    }

    paragraphs[paragraphs.size - 1].passages.push(passage)
  }

  paragraphs
}

pub fn Edition.passage(self, id: Int) -> read SetPassage? {
  for page in @pages {
    if page.passages.first_where(passage => passage.id == id) is some(found) { return found }
  }

  none
}

pub fn Edition.citations(self) -> List<Citation> {
  @pages.flat_map(page => page.notes().flat_map(note => note.citations))
}

pub fn typeset(chapter: Chapter, rules: HouseRules) -> Edition {
  // Every passage is set in its place, with its own note, and each reference with its own choice.
  claim result.pages.size == chapter.pages.size and every at, page in chapter.pages {
    result.pages[at].number == page.number
      and result.pages[at].passages.size == page.passages.size
      and every index in 0..page.passages.size {
        is_set_passage(
          result.pages[at].passages[index],
          chapter,
          at,
          index,
          choices_for(chapter, rules),
          rules,
        )
      }
  }

  choices = choices_for(chapter, rules)
  setter = Setter {
    sources: chapter.sources,
    id_word: rules.id_word,
    numbers: chapter.note_numbers(),
  }

  var pages = List<SetPage>(), number = chapter.first_note, done = 0
  for at, page in chapter.pages {
    invariant number == chapter.first_note + chapter.pages[..at].sum(it => notes_in(it.passages))
    invariant done == chapter.pages[..at].sum(it => references_in(it.passages))
    invariant pages.size == at and every p in 0..at {
      pages[p].number == chapter.pages[p].number
        and pages[p].passages.size == chapter.pages[p].passages.size
        and every i in 0..pages[p].passages.size {
          is_set_passage(pages[p].passages[i], chapter, p, i, choices, rules)
        }
    }

    var passages = List<SetPassage>()
    for index, passage in page.passages {
      invariant number == chapter.number_at(at, index) and done == chapter.position_at(at, index)
      invariant passages.size == index
        and every i in 0..index { is_set_passage(passages[i], chapter, at, i, choices, rules) }

      own = choices[done..done + passage.references().size]
      note = passage.note.map(note => setter.set_note(note, number, own))
      passages.push(SetPassage { id: passage.id, prose: passage.prose, note })
      prove is_set_passage(passages[index], chapter, at, index, choices, rules)
      done += own.size
      if note is not none { number += 1 }
    }

    pages.push(SetPage { number: page.number, passages })
  }

  Edition { pages }
}

// One for each reference in the chapter.
fn choices_for(chapter: Chapter, rules: HouseRules) -> List<Choice?> {
  entries = chapter.entries()
  choose_forms(entries, as_reader_knows(chapter.sources, cited_in(entries)), rules)
}

// `numbers` has each note's number, by its id.
type Setter { sources: [Source], id_word: IdWord, numbers: Map<Int, Int> }

// `choices` has one for each of the note's references.
fn Setter.set_note(self, note: Note, number: Int, choices: [Choice?]) -> SetNote {
  claim result.number == number and result.citations.all(it => it.note == number)
  claim are_set(result.citations, note, choices, @sources, @id_word)

  var citations = List<Citation>(), prose = ""
  for i, reference in note.references {
    invariant citations.size == citations_in(note.references[..i])
    invariant every j in 0..i { is_set_at(citations, note, j, choices, @sources, @id_word) }

    prose.add(reference.lead)
    sense = @sense_of(reference, choices[i]) else {
      prose.add(reference.written)
      continue
    }

    lead = @prose_after(citations, prose)
    added_opinion = @opinion_to_add(sense, note.prose_after(i))
    runs = @word(reference, sense, number, citations, prose) + word_opinion(added_opinion)
    citations.push(Citation {
      id: reference.id,
      note: number,
      lead,
      runs,
      written: reference.written,
      sense,
      added_opinion,
      kept: reference.kept,
    })

    prose.clear()
  }

  ending = @prose_after(citations, prose + note.ending)
  SetNote { number, pasted_as: note.pasted_as, citations, ending }
}

// Words that can't be read have no sense, and are set as prose.
fn Setter.sense_of(self, reference: Reference, choice: Choice?) -> Sense? {
  match reference.target {
    :unread => none
    :source(cite, origin) => :source(cite, origin, choice else panic("every cite has a form"))
    :query(query) => :query(query)
    :notes(ids) => {
      numbers = ids.filter_map(id => @numbers.get(id))
      if numbers.is_empty() { :lost } else { :notes(numbers) }
    }
  }
}

// The opinion that's meant, if the form and the prose after it would have a reader take another.
fn Setter.opinion_to_add(self, sense: Sense, prose: Str) -> Text? {
  :source(cite, _, choice) = sense else return none
  if @sources[cite.source].kind != :case { return none }
  if (opinion_beside(prose, cite.opinion) else choice.implied) == cite.opinion {
    none
  } else {
    cite.opinion
  }
}

// In its note, the reference comes after the `earlier` citations and then `prose`.
fn Setter.word(
  self,
  reference: Reference,
  sense: Sense,
  note: Int,
  earlier: [Citation],
  prose: Str,
) -> List<Run> {
  starts_sentence = ends_with_sentence(prose, earlier.is_empty())
  match sense {
    :source(cite, _, choice) => {
      word_form(choice.form, @sources[cite.source], @id_word, starts_sentence)
    }
    :notes(numbers) if bare_numbers(reference.written) is not none => {
      pointer = pointer_before(text_of(earlier) + prose) else :signal
      word_bare_notes(numbers, note, reference.written, pointer)
    }
    :notes(numbers) => word_notes(numbers, note, reference.written, starts_sentence)
    :query(_) | :lost => word_query(reference.written)
  }
}

fn ends_with_sentence(prose: Str, starts_note: Bool) -> Bool {
  lead = prose.trim_end_chars(ascii_set(" (["))
  if lead.is_empty() { return starts_note }
  word = last_word(lead)
  words.ends_sentence(word) and not words.is_signal(word)
}

// "Id." needs no second period to end a sentence, nor a full citation its history again.
fn Setter.prose_after(self, citations: [Citation], prose: Str) -> Text {
  last = citations.last() else return prose
  text = last.text()
  history = if last.cite() is some(cite) { @sources[cite.source].history[..] } else { "" }
  rest = if text.ends_with(history) { prose.trim_prefix(history) } else { prose }
  if text.ends_with(".") { return rest.trim_prefix(".") }

  // Marked words may have ended their sentence with an abbreviation, which other forms don't have.
  had_period = last.sense is :source(_, :in_full, _) and last.written.ends_with(".")
  ends_sentence = rest.is_empty() or (rest.strip_prefix(" ") is some(next) and opens_sentence(next))
  if had_period and ends_sentence { ".{rest}" } else { rest }
}
