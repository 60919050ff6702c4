// A chapter as it prints under the house rules, with its notes numbered and its shorthand written
// afresh. Everything that the page shows or exports is read from this.
import ../parse/words
import ../rules/chapter { Chapter, Note, Origin, Prose, Query, Reference }
import ../rules/house { Choice, HouseRules, choose_forms }
import ../rules/reading { as_reader_knows, cited_in }
import ../rules/source { Cite }
import ./wording { Run, plain, word_form, word_notes, word_query }

pub data Edition { pages: List<SetPage> }
pub data SetPage { key number: Int, passages: List<SetPassage> }
pub data SetPassage { key id: Int, prose: Prose, note: SetNote? }
pub data SetNote { number: Int, pasted_as: Int?, citations: List<Citation>, ending: Text }

// A reference as it prints, after the prose in `lead`. `note` is the number of the note it's in.
pub data Citation {
  key id: Int,
  note: Int,
  lead: Text,
  runs: List<Run>,
  written: Text,
  sense: Sense,
}

// A reference is `lost` if it pointed to notes, and none of them is there.
pub type Sense = source(Cite, Origin, Choice) | notes(List<Int>) | query(Query) | lost

pub fn Citation.text(self) -> Text { plain(@runs) }

pub fn Citation.cite(self) -> Cite? {
  if @sense is :source(cite, _, _) { cite } else { none }
}

pub fn Citation.needs_editor(self) -> Bool { @sense is :query(_) | :lost }

// Whether it now reads differently from what the author wrote.
pub fn Citation.is_rewritten(self) -> Bool { not @needs_editor() and @text() != @written }

pub fn SetNote.text(self) -> Text {
  @citations.map(citation => citation.lead + citation.text()).join("") + @ending
}

pub fn SetPage.notes(self) -> List<SetNote> { @passages.filter_map(passage => passage.note) }

pub data Paragraph { is_heading: Bool, passages: List<SetPassage> }

// A passage runs on from the one before, unless that's a heading or there's none.
pub fn SetPage.paragraphs(self) -> List<Paragraph> {
  var paragraphs = List<Paragraph>()
  for passage in @passages {
    if passage.prose.setting != :run_on or paragraphs.last()?.is_heading != false {
      paragraphs.push(Paragraph { is_heading: passage.prose.setting == :heading, passages: [] })
    }

    paragraphs[paragraphs.size - 1].passages.push(passage)
  }

  paragraphs
}

pub fn Edition.passage(self, id: Int) -> read SetPassage? {
  for page in @pages {
    if page.passages.first_where(passage => passage.id == id) is some(found) { return found }
  }

  none
}

pub fn Edition.citations(self) -> List<Citation> {
  @pages.flat_map(page => page.notes().flat_map(note => note.citations))
}

pub fn typeset(chapter: Chapter, rules: HouseRules) -> Edition {
  entries = chapter.entries()
  choices = choose_forms(entries, as_reader_knows(chapter.sources, cited_in(entries)), rules)
  var setter = Setter { chapter, rules, choices, numbers: chapter.note_numbers() }
  var pages = List<SetPage>()
  for page in chapter.pages {
    var passages = List<SetPassage>()
    for passage in page.passages {
      note = passage.note.map(note => setter.set_note(note))
      passages.push(SetPassage { id: passage.id, prose: passage.prose, note })
    }

    pages.push(SetPage { number: page.number, passages })
  }

  Edition { pages }
}

// `choices` has one for each reference in the chapter, and `done` of them have been set.
type Setter {
  chapter: read Chapter,
  rules: HouseRules,
  choices: List<Choice?>,
  numbers: Map<Int, Int>,
  done: Int = 0,
}

fn Setter.set_note(edit self, note: Note) -> SetNote {
  number = @numbers[note.id]
  var citations = List<Citation>(), prose = ""
  for reference in note.references {
    prose.add(reference.lead)
    meant = @sense_of(reference)
    @done += 1
    sense = meant else {
      prose.add(reference.written)
      continue
    }

    lead = prose_after(citations, prose)
    runs = @word(reference, sense, number, ends_with_sentence(prose, citations.is_empty()))
    citations.push(Citation {
      id: reference.id,
      note: number,
      lead,
      runs,
      written: reference.written,
      sense,
    })

    prose.clear()
  }

  ending = prose_after(citations, prose + note.ending)
  SetNote { number, pasted_as: note.pasted_as, citations, ending }
}

// Words that can't be read have no sense, and are set as prose.
fn Setter.sense_of(self, reference: Reference) -> Sense? {
  match reference.target {
    :unread => none
    :source(cite, origin) =>
      :source(cite, origin, @choices[@done] else panic("every cite has a form"))
    :query(query) => :query(query)
    :notes(ids) => {
      numbers = ids.filter_map(id => @numbers.get(id))
      if numbers.is_empty() { :lost } else { :notes(numbers) }
    }
  }
}

fn Setter.word(
  self,
  reference: Reference,
  sense: Sense,
  note: Int,
  starts_sentence: Bool,
) -> List<Run> {
  match sense {
    :source(cite, _, choice) => {
      word_form(choice.form, @chapter.sources[cite.source], @rules.id_word, starts_sentence)
    }
    :notes(numbers) => word_notes(numbers, note, reference.written, starts_sentence)
    :query(_) | :lost => word_query(reference.written)
  }
}

fn ends_with_sentence(prose: Str, starts_note: Bool) -> Bool {
  lead = prose.trim_end()
  if lead.is_empty() { return starts_note }
  last_word = lead.cut_last(' ').1 else lead
  words.ends_sentence(last_word) and not words.is_signal(last_word)
}

// "Id." needs no second period to end a sentence.
fn prose_after(citations: [Citation], prose: Str) -> Text {
  has_period = citations.last() is some(last) and last.text().ends_with(".")
  if has_period { prose.trim_prefix(".") } else { prose }
}
