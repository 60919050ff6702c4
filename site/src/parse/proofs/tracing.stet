part of tracing

proof fn follows_own_note_or_last(all: [Entry], earlier: [Entry], own: [Reference], note: Int) {
  require all == earlier + entries_of(own, note) and every entry in earlier { entry.note != note }
  claim if antecedents(note, all) returns followed {
    followed.map(it => it.cite)
      == if own.size == 0 { cites_in_note(earlier, note - 1) } else { cites_of(own) }
  }

  prove all.filter(entry => entry.note == note) == entries_of(own, note)
}

proof fn still_stand_for(
  references: [Reference],
  found: [Found],
  before: [Cite?],
  was: [Source],
  now: [Source],
) {
  require stand_for(references, found, before, was) and keeps_sources(was, now)
  claim stand_for(references, found, before, now)
}

// A note that's rightly traced stays so as sources are added and reworded.
pub proof fn stays_traced(
  references: [Reference],
  text: Str,
  settled: [Found],
  before: [Cite?],
  was: [Source],
  now: [Source],
) {
  require is_traced(references, text, settled, before, was) and keeps_sources(was, now)
  claim is_traced(references, text, settled, before, now)

  prove every found: List<Found> {
    if stand_for(references, found, before, was) { stand_for(references, found, before, now) }
  } by {
    if stand_for(references, found, before, was) {
      still_stand_for(references, found, before, was, now)
    }
  }
}

// Nor does a note with a later number change what those before it follow.
proof fn stay_traced(
  pasted: [PastedNote],
  done: Map<Int, Note>,
  notes: Map<Int, Note>,
  next: Int,
  was: [Source],
  now: [Source],
) {
  require are_traced(done, pasted, was) and keeps_sources(was, now)
  require every it in pasted { it.number < next }
  require every number: Int {
    number == next or identical(notes.get(number), done.get(number))
  }

  claim every it in pasted {
    notes.get(it.number) is some(note)
      and is_traced(note.references, it.text, [], cites_before(notes, it), now)
  } by {
    stays_traced(done[it.number].references, it.text, [], cites_before(done, it), was, now)
  }
}

proof fn ignores_later_notes(entries: [Entry], number: Int) {
  claim cites_in_note(entries.filter(entry => entry.note < number), number - 1)
    == cites_in_note(entries, number - 1)

  if entries.size > 0 { ignores_later_notes(entries[..entries.size - 1], number) }
}

proof fn adds_one_note(earlier: [Entry], own: [Reference], note: Int, other: Int) {
  claim cites_in_note(earlier + entries_of(own, note), other)
    == cites_in_note(earlier, other) + if other == note { cites_of(own) } else { [] }
}
