// Turns pasted text into a chapter, in stages. The first finds the full citations. The second goes
// through the notes in order, follows their shorthand, and carries pinpoints forward.
import ../rules/arranging { Place, has_place, passage_at }
import ../rules/chapter {
  Chapter, Note, Origin, Page, Passage, Query, Reference, Target, are_within,
}
import ../rules/library {
  best_fitting, enter, enter_typed, give_name, in_own_section, is_short_form, keeps_sources,
  unmistakable,
}
import ../rules/queries { leads_to, one_of, one_of_each, query_for }
import ../rules/reading { Entry, Form, antecedents, as_reader_knows, cited_in, follow }
import ../rules/source { Cite, Source, SourceId, unit_of }
import ./act_sections { doubted_sections }
import ./first_stage { sources_in }
import ./found { Found }
import ./manuscript { Manuscript, PastedNote }
import ./scan { scan, with_period }
import ./traced {
  are_traced, cites_before, cites_in_note, cites_of, entries_of, is_laid_out, is_traced, keeps_text,
  stand_for, stands_for,
}
import ./writings { as_pasted }

part proofs/tracing

// Ids count up from `first_id`.
pub fn trace(manuscript: Manuscript, first_id: Int = 0) -> Chapter {
  // Every note is rightly traced, and is on the page and in the passage that call it.
  claim any notes: Map<Int, Note> {
    are_traced(notes, manuscript.notes(), result.sources)
      and is_laid_out(result.pages, manuscript.pages, notes)
  }

  claim result.is_sound()

  // An id. follows the note with the number before its own, even if that has been moved since.
  pasted = manuscript.notes().sorted_by(note => note.number)
  var chapter = Chapter { first_note: pasted.first()?.number else 1, next_id: first_id }
  notes = trace_notes(edit chapter, pasted)
  prove are_traced(notes, manuscript.notes(), chapter.sources)
  chapter.writings = as_pasted(notes, chapter.sources)
  spec sources = chapter.sources
  for at, page in manuscript.pages {
    invariant chapter.sources == sources
      and is_laid_out(chapter.pages, manuscript.pages[..at], notes)

    var passages = List<Passage>()
    for passage in page.passages {
      note = passage.note.map(note => notes[note.number])
      passages.push(Passage { id: chapter.new_id(), prose: passage.prose, note })
    }

    chapter.pages.push(Page { number: page.number, passages })
  }

  chapter
}

// Each note, by the number that it was pasted with.
fn trace_notes(edit chapter: Chapter, pasted: [PastedNote]) -> Map<Int, Note> {
  proved require every i, a in pasted {
    every b in pasted[i..] { a.number <= b.number }
  }

  claim are_traced(result, pasted, chapter.sources) and keeps_text(old chapter, chapter)
  claim every _, note in result { are_within(note.references, chapter.sources.size) }

  var tracer = Tracer {}
  enter_sources(edit chapter, pasted)
  for note in pasted { tracer.note_ids[note.number] = chapter.new_id() }

  var notes = Map<Int, Note>()
  for i, note in pasted {
    invariant keeps_text(old chapter, chapter) and are_traced(notes, pasted[..i], chapter.sources)
    invariant tracer.is_within(chapter.sources.size)
      and every _, traced in notes { are_within(traced.references, chapter.sources.size) }
    invariant every entry in tracer.earlier { notes.has(entry.note) }
    invariant every number, traced in notes {
      cites_in_note(tracer.earlier, number) == cites_of(traced.references)
    }

    if notes.has(note.number) { panic("a manuscript has one note with each number") }
    spec (earlier, sources, done) = (tracer.earlier, chapter.sources, notes)
    notes[note.number] = tracer.trace_note(
      edit chapter,
      tracer.note_ids[note.number],
      note.number,
      note.text,
      [],
      follows_stray: note.follows_stray,
    )
    prove every number, it in notes {
      cites_in_note(tracer.earlier, number) == cites_of(it.references)
    } by {
      adds_one_note(earlier, notes[note.number].references, note.number, number)
    }

    prove note.follows_stray or cites_in_note(earlier, note.number - 1) == cites_before(notes, note)
    proof stay_traced(pasted[..i], done, notes, note.number, sources, chapter.sources)
  }

  notes
}

// Traces a note that's typed into a passage, as a reader of the chapter would now follow it.
// The citations in it that are `settled` aren't read again. `printed` has the words that each of
// the chapter's citations now has, by its id.
pub fn trace_in_place(
  edit chapter: Chapter,
  place: Place,
  text: Str,
  settled: [Found],
  printed: Map<Int, Text>,
) -> Note {
  require has_place(chapter, place)
  claim if (old chapter).is_sound() { are_within(result.references, chapter.sources.size) }
  claim keeps_text(old chapter, chapter)
  claim is_traced(
    result.references,
    text,
    settled,
    cites_in_note((old chapter).entries(), (old chapter).number_at(place.page, place.index) - 1),
    chapter.sources,
  )

  passage = copy passage_at(chapter, place)
  above = chapter.pages[..place.page].flat_map(page => page.passages)
    + chapter.pages[place.page].passages[..place.index]
  number = chapter.first_note + above.count(it => it.note is not none)
  prove number == chapter.number_at(place.page, place.index)
  prove if chapter.is_sound() {
    every it in above { are_within(it.references(), chapter.sources.size) }
  }

  entries = chapter.entries()
  var in_print = cited_in(entries)
  cited = sources_in([text], settled)
  for source in unmistakable(cited, chapter.sources, copy in_print) {
    invariant keeps_text(old chapter, chapter)

    for id in enter_typed(edit chapter.sources, source, in_print) { in_print.add(id) }
  }

  references = above
    .flat_map(it => it.references().list())
    .map(it => Reference { ..it, written: printed.get(it.id) else it.written })
  unread = above.flat_map(it => it.references().filter_map(unread_words))
  earlier = entries.filter(entry => entry.note < number)
  var tracer = Tracer { earlier, references, unread, in_print }
  proof ignores_later_notes(entries, number)
  prove if (old chapter).is_sound() { tracer.is_within(chapter.sources.size) }
  for id, shown in chapter.note_numbers() { tracer.note_ids[shown] = id }

  id = passage.note?.id else chapter.new_id()
  note = tracer.trace_note(edit chapter, id, number, text, settled)
  Note { ..note, pasted_as: passage.note?.pasted_as }
}

fn enter_sources(edit chapter: Chapter, pasted: [PastedNote]) {
  claim keeps_text(old chapter, chapter)

  cited = sources_in(pasted.map(note => note.text), [])
  for source in unmistakable(cited, [], Set()) { _ = enter(edit chapter.sources, source) }
}

// What's known on reaching a note: the references before it, and each note's id by its number.
pub data Tracer {
  earlier: List<Entry> = [],
  references: List<Reference> = [],
  unread: List<Text> = [],
  note_ids: Map<Int, Int> = Map(),
  // For a note that's being edited, the sources that the chapter still cites.
  in_print: Set<SourceId>? = none,
}

pub spec fn Tracer.is_within(self, source_count: Int) -> Bool {
  (every entry in @earlier { entry.is_within(source_count) })
    and are_within(@references, source_count)
}

fn Tracer.trace_note(
  edit self,
  edit chapter: Chapter,
  note_id: Int,
  number: Int,
  text: Str,
  settled: [Found],
  follows_stray: Bool = false,
) -> Note {
  proved require every entry in @earlier { entry.note != number }
  claim is_traced(
    result.references,
    text,
    settled,
    if follows_stray { [] } else { cites_in_note((old self).earlier, number - 1) },
    chapter.sources,
  )
  claim @earlier == old @earlier + entries_of(result.references, number)
  claim result.pasted_as == number and keeps_text(old chapter, chapter)
  claim if (old self).is_within((old chapter).sources.size) {
    @is_within(chapter.sources.size) and are_within(result.references, chapter.sources.size)
  }

  var references = List<Reference>(), done = 0
  all = scan(text, chapter.sources, settled: settled)
  spec before = if follows_stray { [] } else { cites_in_note(@earlier, number - 1) }
  for i, found in all {
    // The references so far are what a later id. follows, and each stands for what was found.
    invariant @earlier == old @earlier + entries_of(references, number)
    invariant stand_for(references, all[..i], before, chapter.sources)

    proof follows_own_note_or_last(@earlier, (old self).earlier, references, number)
    spec sources = chapter.sources
    id = chapter.new_id()
    target: Target = if follows_stray and i == 0 and found.mention is :short(:id(pin)) {
      query = query_for(id, :id(pin), number, @earlier, chapter.sources)
      :query(Query { ..query, doubt: :follows_stray, opinion: found.opinion })
    } else {
      @target_of(edit chapter, id, number, found)
    }

    proof still_stand_for(references, all[..i], before, sources, chapter.sources)
    prove stands_for(
      target,
      found,
      if i == 0 { before } else { cites_of(references) },
      chapter.sources,
    )
    words = found.span().of(text)
    reference = Reference {
      id,
      lead: text[done..found.from],
      written: if found.mention is :unread { words } else { with_period(words) },
      target,
    }

    @pass(number, reference)
    references.push(reference)
    done = found.to
  }

  Note { id: note_id, pasted_as: number, references, ending: text[done..] }
}

pub fn Tracer.pass(edit self, note: Int, reference: Reference) {
  // Pages play no part in following shorthand.
  @earlier.push(Entry { note, page: 0, cite: reference.cite() })
  @references.push(reference)
  if unread_words(reference) is some(words) { @unread.push(words) }
}

fn unread_words(reference: Reference) -> Text? {
  if reference.target is :unread { reference.written } else { none }
}

fn Tracer.target_of(self, edit chapter: Chapter, id: Int, note: Int, found: Found) -> Target {
  claim stands_for(result, found, antecedents(note, @earlier).map(it => it.cite), chapter.sources)
  claim keeps_text(old chapter, chapter)
  claim if @is_within((old chapter).sources.size) { result.is_within(chapter.sources.size) }

  // Where several sources fit a citation equally, the editor chooses among just those.
  claim if found.mention is :full(source, _)
      and best_fitting((old chapter).sources, source, @in_print) returns fits
      and fits.size > 1 {
    result is :query(query) and query.choices.map(choice => choice.source) == fits
  }

  opinion = found.opinion
  match found.mention {
    :full(source, pin) => {
      fits = enter(edit chapter.sources, source, @in_print)
      if fits is [only] and is_short_form(source, chapter.sources[only]) {
        @learn_name(edit chapter.sources[only], source.title)
      }

      cites = fits.map(fit => Cite { source: fit, pin }.in_opinion(opinion))
      one_of(cites, :in_full, Query { ..left_open(id, pin, opinion), cited: source })
    }
    :short(form) => @follow_short(edit chapter, id, note, form, opinion)
    :queried(pin) => :query(left_open(id, pin, opinion))
    :unread => :unread

    // If one of the notes is missing, the numbers can't be trusted.
    :notes(numbers) => {
      is_whole = numbers.all(number => @note_ids.has(number))
      :notes(if is_whole { numbers.map(number => @note_ids[number]) } else { [] })
    }
  }
}

fn left_open(question: Int, pin: Str, opinion: Text?) -> Query {
  Query { question, doubt: :left_open, pin, choices: [], opinion }
}

fn Tracer.follow_short(
  self,
  edit chapter: Chapter,
  id: Int,
  note: Int,
  form: Form,
  opinion: Text?,
) -> Target {
  claim stands_for(
    result,
    Found { mention: :short(form), from: 0, to: 0, opinion },
    antecedents(note, @earlier).map(it => it.cite),
    chapter.sources,
  )
  claim keeps_text(old chapter, chapter)
  claim if @is_within((old chapter).sources.size) { result.is_within(chapter.sources.size) }

  // Shorthand of any kind means what a reader would follow it to, and is queried if she couldn't.
  claim match @follow(form, note, (old chapter).sources) {
    some(meant) if (old chapter).sources[meant.source].could_have(form.pin()) =>
      leads_to(result, meant.in_opinion(opinion), chapter.sources)
    else => result is :query(_)
  }

  if @follow(form, note, chapter.sources) is some(cite) {
    return @traced_to(edit chapter.sources, id, form, cite, opinion)
  }

  query = @query(id, note, form, chapter.sources)
  :query(Query { ..query, opinion: opinion else query.opinion })
}

// What shorthand stands for, once it has been followed to `cite`.
pub fn Tracer.traced_to(
  self,
  edit sources: List<Source>,
  id: Int,
  form: Form,
  cite: Cite,
  opinion: Text?,
) -> Target {
  if not sources[cite.source].could_have(form.pin()) {
    return :query(left_open(id, form.pin(), opinion))
  }

  @learn_name(edit sources[cite.source], form.name())
  origin = if form.pin().is_empty() and not cite.pin.is_empty() { Origin.carried } else { :traced }
  before = if form is :id(_) { @earlier.last()?.cite?.pin else "" } else { "" }
  cites = in_own_section(edit sources, cite.in_opinion(opinion), before, @in_print)
  one_of(cites, origin, left_open(id, form.pin(), opinion))
}

pub fn Tracer.query(self, id: Int, note: Int, form: Form, sources: [Source]) -> Query {
  // An act's section is a question of its own, which no answer for a bare id. above it settles.
  sections = doubted_sections(form, note, @earlier, @references, sources)
  if not sections.is_empty() {
    usual = @question_before(note) else query_for(id, form, note, @earlier, sources)
    choices = one_of_each(sections + usual.choices)
    return Query { question: id, doubt: :act_section, pin: form.pin(), choices }
  }

  if form is :id(pin) and @question_before(note) is some(query) {
    if pin.is_empty() { return query }
    if query.pin.is_empty() or unit_of(pin) == unit_of(query.pin) { return Query { ..query, pin } }

    // After "Id. art. I", "Id. § 8" depends on where that one leads, and not just on its answer.
    return left_open(id, pin, query.opinion)
  }

  query_for(id, form, note, @earlier, sources)
}

// Nothing that the editor tells the page says what an id. followed outside the notes, or whose
// numbers it went by. So such a query is only asked again, with the choices that there are now.
pub fn Tracer.ask_again(self, query: Query, note: Int, form: Form, sources: [Source]) -> Query? {
  match query.doubt {
    :follows_stray if @earlier.last()?.note != note => Query {
      ..query_for(query.question, form, note, @earlier, sources),
      doubt: :follows_stray,
    }
    :act_section => {
      more = @query(query.question, note, form, sources).choices
      Query { ..query, choices: one_of_each(query.choices + more) }
    }
    else => none
  }
}

// A note that's being edited was worded for a reader who doesn't know the sources that have been
// removed. Those are only tried if the others don't settle it.
fn Tracer.follow(self, form: Form, note: Int, sources: [Source]) -> Cite? {
  among_cited = if @in_print is some(cited) {
    follow(form, note, @earlier, as_reader_knows(sources, cited))
  } else {
    none
  }

  cite = try (among_cited else follow(form, note, @earlier, sources))
  if @doubts(form, note, cite.source, sources) { none } else { cite }
}

// Whether shorthand that leads to the `found` source could still mean something that we can't read.
pub fn Tracer.doubts(self, form: Form, note: Int, found: SourceId, sources: [Source]) -> Bool {
  @could_mean_unread(form, note, found)
    or not doubted_sections(form, note, @earlier, @references, sources).is_empty()
}

// Whether a supra was only followed by its name, and words that we can't read have that name too.
fn Tracer.could_mean_unread(self, form: Form, note: Int, found: SourceId) -> Bool {
  :supra(name, target, _) = form else return false
  not @earlier.any(entry => entry.note == (target else note) and entry.cites(found))
    and @unread.any(words => Source { kind: :other, title: words }.answers_to(name))
}

// A note that's being edited starts out with the names that we chose, which aren't the author's.
fn Tracer.learn_name(self, edit source: Source, name: Str) {
  if @in_print is none or name != source.short_name { give_name(edit source, name) }
}

// If all that an id. follows waits on one question, the id. waits on it too.
fn Tracer.question_before(self, note: Int) -> Query? {
  before = @references.last_items(antecedents(note, @earlier).size)
  :query(last) = (try before.last()).target else return none
  is_one_question = before.all(it => it.target is :query(query) and query.question == last.question)
  if is_one_question { last } else { none }
}
