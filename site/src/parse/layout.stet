// A note as one text with its references placed in it, so that a stretch of its prose can be made
// part of a reference, or counted as unread.
import ../parse/scan { scan_between }
import ../parse/span { Span }
import ../rules/chapter { Note, Reference }

pub data Placed { span: Span, reference: Reference }

// Unread words aren't among what's `placed`, and count as prose.
pub data Layout { text: Text, placed: List<Placed>, unread: List<Span> }

// `worded` gives the words of the reference at each position.
pub fn lay_out(note: Note, worded: fn(Int) -> Text) -> Layout {
  claim every it in result.placed { note.references.has(it.reference) }
  claim every reference in note.references {
    reference.target is :unread or any it in result.placed { it.reference == reference }
  }

  var layout = Layout { text: "", placed: [], unread: [] }
  for i, reference in note.references {
    layout.text.add(reference.lead)
    from = layout.text.size
    layout.text.add(worded(i))
    span = Span { from, to: layout.text.size }
    if reference.target is :unread {
      layout.unread.push(span)
    } else {
      layout.placed.push(Placed { span, reference })
    }
  }

  layout.text.add(note.ending)
  layout
}

pub fn Layout.spans(self) -> List<Span> { @placed.map(it => it.span) }

// The prose before the reference at this position, or after the last.
pub fn Layout.gap(self, index: Int) -> Span {
  from = if index == 0 { 0 } else { @placed[index - 1].span.to }
  Span { from, to: @placed.get(index)?.span.from else @text.size }
}

// Each place where the prose has these words. That's the same however the references are worded.
pub fn Layout.places_of(self, words: Str) -> List<Span> {
  var places = List<Span>()
  for index in 0..=@placed.size {
    gap = @gap(index)
    for from in gap.from..gap.to {
      if @text.bytes[from..gap.to].starts_with(words) {
        places.push(Span { from, to: from + words.size })
      }
    }
  }

  places
}

// The note that this lays out. Its unread words are counted afresh, since they go by what's cited.
pub fn Layout.note(self, was: Note, edit next_id: Int) -> Note {
  unread = scan_between(@text, [], @spans()).map(found => found.span())
  @note_with(was, unread.sorted_by(span => span.from), edit next_id)
}

// The same, with just these stretches of its prose as unread words.
pub fn Layout.note_with(self, was: Note, unread: [Span], edit next_id: Int) -> Note {
  claim every it in @placed {
    any reference in result.references { is_same(reference, it.reference) }
  }

  claim every reference in result.references {
    reference.target is :unread or any it in @placed { is_same(reference, it.reference) }
  }

  var all = copy @placed
  for span in unread {
    invariant every it in all { it.reference.target is :unread or @placed.has(it) }

    reference = Reference { id: next_id, lead: "", written: "", target: :unread }
    all.push(Placed { span, reference })
    next_id += 1
  }

  var references = List<Reference>(), done = 0
  all.sort_by(it => it.span.from)
  for i, placed in all {
    invariant references.size == i and every j in 0..i { is_same(references[j], all[j].reference) }

    Placed { span, reference } = placed
    references.push(Reference {
      ..reference,
      lead: @text[done..span.from],
      written: span.of(@text),
    })

    done = span.to
  }

  Note { ..was, references, ending: @text[done..] }
}

spec fn is_same(a: Reference, b: Reference) -> Bool { a.id == b.id and a.target == b.target }
