// The questions that are put to the editor when shorthand can't be followed, and her answers.
import ./chapter {
  Chapter, Doubt, Note, Page, Passage, Origin, Query, Reference, Target, keeps_frame,
}
import ./library { absorb, in_own_section, is_place_in, keeps_sources }
import ./reading { Entry, Form, antecedents, cited_in, reported_sources, supra_sources }
import ./source { Cite, Source, SourceId, majority }

// Why `form` can't be followed, and what it might mean, with the likeliest first.
pub fn query_for(
  question: Int,
  form: Form,
  note: Int,
  earlier: [Entry],
  sources: [Source],
) -> Query {
  claim if every entry in earlier { entry.is_within(sources.size) } {
    every choice in result.choices { choice.source < sources.size }
  }

  (doubt, choices) = match form {
    :supra(name, target, _) => {
      by_name(supra_sources(name, target, earlier, sources), earlier.filter(e => e.note == target))
    }
    :reporter(name, volume, pin) => by_name(reported_sources(name, volume, pin, sources), [])
    else => by_position(antecedents(note, earlier), earlier)
  }

  Query { question, doubt, pin: form.pin(), choices }
}

fn by_name(matches: [SourceId], in_note: [Entry]) -> (Doubt, List<Cite>) {
  if matches.is_empty() {
    return (
      :unknown_name,
      latest_cites(in_note).map(cite => Cite { source: cite.source, opinion: majority }),
    )
  }

  (:ambiguous_name, matches.map(source => Cite { source }))
}

fn by_position(before: [Entry], earlier: [Entry]) -> (Doubt, List<Cite>) {
  choices = latest_cites(before)
  if not choices.is_empty() { return (:several_sources, choices) }
  (:nothing_before, latest_cites(earlier).first_items(1).list())
}

// The last cite of each source, from the nearest to the farthest.
fn latest_cites(entries: [Entry]) -> List<Cite> {
  claim every cite in result {
    any entry in entries { entry.cite == cite }
  }

  one_of_each(entries.reversed().filter_map(entry => entry.cite))
}

// The first cite of each source.
pub fn one_of_each(cites: [Cite]) -> List<Cite> {
  claim every cite in result { cites.has(cite) }

  var firsts = List<Cite>()
  for cite in cites {
    if not firsts.any(other => other.source == cite.source) { firsts.push(cite) }
  }

  firsts
}

// A reference that could mean just these cites is resolved if there's one, and is queried if not.
pub fn one_of(cites: [Cite], origin: Origin, query: Query) -> Target {
  if cites.size == 1 { return :source(cites[0], origin) }
  :query(Query { ..query, doubt: :ambiguous_name, choices: cites })
}

// Whether a reference is resolved to the place that's meant, or is queried with several that it is.
pub spec fn leads_to(target: Target, meant: Cite, sources: [Source]) -> Bool {
  match target {
    :source(cite, _) => is_place_in(cite, meant, sources)
    :query(query) => {
      query.choices.size > 1
        and every choice in query.choices { is_place_in(choice, meant, sources) }
    }
    else => false
  }
}

// Settles every reference that waits on this question, and changes no other. One that names a
// section with several editions is left to ask which.
pub fn answer(edit chapter: Chapter, question: Int, choice: Cite) {
  claim keeps_frame(old chapter, chapter) and keeps_sources(old chapter.sources, chapter.sources)
  claim if (old chapter).is_sound() { chapter.is_sound() }
  claim every at, page in (old chapter).pages {
    is_answered_page(page, chapter.pages[at], question, choice, chapter.sources)
  }

  in_print = cited_in(chapter.entries())
  for at in 0..chapter.pages.size {
    invariant keeps_frame(old chapter, chapter)
      and keeps_sources(old chapter.sources, chapter.sources)
    invariant every later in at..chapter.pages.size {
      chapter.pages[later] == (old chapter).pages[later]
    }

    invariant every done in 0..at {
      is_answered_page(
        (old chapter).pages[done],
        chapter.pages[done],
        question,
        choice,
        chapter.sources,
      )
    }

    spec (pages, sources) = (chapter.pages, chapter.sources)
    answer_on(edit chapter.pages[at], question, choice, edit chapter.sources, in_print)
    prove every done in 0..at {
      is_answered_page((old chapter).pages[done], pages[done], question, choice, chapter.sources)
    } by {
      stays_answered(
        (old chapter).pages[done],
        pages[done],
        question,
        choice,
        sources,
        chapter.sources,
      )
    }
  }
}

proof fn stays_answered(
  was: Page,
  now: Page,
  question: Int,
  choice: Cite,
  before: [Source],
  after: [Source],
) {
  require is_answered_page(was, now, question, choice, before) and keeps_sources(before, after)
  claim is_answered_page(was, now, question, choice, after)
}

fn answer_on(
  edit page: Page,
  question: Int,
  choice: Cite,
  edit sources: List<Source>,
  in_print: Set<SourceId>,
) {
  claim keeps_sources(old sources, sources)
    and is_answered_page(old page, page, question, choice, sources)

  for edit passage in page.passages {
    if edit passage.note is some(note) {
      answer_in(edit note, question, choice, edit sources, in_print)
    }
  }
}

fn answer_in(
  edit note: Note,
  question: Int,
  choice: Cite,
  edit sources: List<Source>,
  in_print: Set<SourceId>,
) {
  claim keeps_sources(old sources, sources)
    and is_answered_note(old note, note, question, choice, sources)

  for edit reference in note.references {
    :query(query) = reference.target else continue
    if query.question != question { continue }
    if query.cited is some(source) { absorb(edit sources[choice.source], source) }
    cites = in_own_section(edit sources, query.cite_for(choice), choice.pin, in_print)
    reference.target = one_of(cites, :answered, query)
  }
}

spec fn is_answered_page(
  was: Page,
  now: Page,
  question: Int,
  choice: Cite,
  sources: [Source],
) -> Bool {
  now.number == was.number
    and now.passages.size == was.passages.size
    and every i, passage in was.passages {
      now.passages[i] == Passage { ..passage, note: now.passages[i].note }
        and match (passage.note, now.passages[i].note) {
          (some(before), some(after)) => is_answered_note(before, after, question, choice, sources)
          (before, after) => before == after
        }
    }
}

spec fn is_answered_note(
  was: Note,
  now: Note,
  question: Int,
  choice: Cite,
  sources: [Source],
) -> Bool {
  now == Note { ..was, references: now.references }
    and now.references.size == was.references.size
    and every i, reference in was.references {
      is_answered(reference, now.references[i], question, choice, sources)
    }
}

// One that waits takes the chosen source, and keeps its own pinpoint and opinion if it has them.
spec fn is_answered(
  was: Reference,
  now: Reference,
  question: Int,
  choice: Cite,
  sources: [Source],
) -> Bool {
  if was.target is :query(query) and query.question == question {
    meant = Cite {
      source: choice.source,
      pin: if query.pin.is_empty() { choice.pin } else { query.pin },
      opinion: query.opinion else choice.opinion,
    }

    now == Reference { ..was, target: now.target }
      and now.target is :source(_, :answered) | :query(_)
      and leads_to(now.target, meant, sources)
  } else {
    now == was
  }
}
