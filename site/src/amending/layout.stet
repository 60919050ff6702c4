// A note as one text with its references placed in it, so that a stretch of its prose can be made
// part of a reference.
import ../parse/scan { Found, scan }
import ../parse/unread { Span }
import ../rules/chapter { Note, Reference }

pub data Placed { span: Span, reference: Reference }

// Unread words aren't among what's `placed`, and count as prose.
pub data Layout { text: Text, placed: List<Placed>, unread: List<Span> }

// `worded` gives the words of the reference at each position.
pub fn lay_out(note: Note, worded: fn(Int) -> Text) -> Layout {
  var layout = Layout { text: "", placed: [], unread: [] }
  for i, reference in note.references {
    layout.text.add(reference.lead)
    from = layout.text.size
    layout.text.add(worded(i))
    span = Span { from, to: layout.text.size }
    if reference.target is :unread {
      layout.unread.push(span)
    } else {
      layout.placed.push(Placed { span, reference })
    }
  }

  layout.text.add(note.ending)
  layout
}

// The prose before the reference at this position, or after the last.
pub fn Layout.gap(self, index: Int) -> Span {
  from = if index == 0 { 0 } else { @placed[index - 1].span.to }
  Span { from, to: @placed.get(index)?.span.from else @text.size }
}

// Each place where the prose has these words. That's the same however the references are worded.
pub fn Layout.places_of(self, words: Str) -> List<Span> {
  var places = List<Span>()
  for index in 0..=@placed.size {
    gap = @gap(index)
    for from in gap.from..gap.to {
      if @text.bytes[from..gap.to].starts_with(words) {
        places.push(Span { from, to: from + words.size })
      }
    }
  }

  places
}

// The note that this lays out. Its unread words are counted afresh, since they go by what's cited.
pub fn Layout.note(self, was: Note, edit next_id: Int) -> Note {
  var all = copy @placed
  settled = @placed.map(it => Found { mention: :queried(""), from: it.span.from, to: it.span.to })
  for found in scan(@text, [], settled: settled) {
    if settled.any(it => it.from == found.from) { continue }
    reference = Reference { id: next_id, lead: "", written: "", target: :unread }
    all.push(Placed { span: Span { from: found.from, to: found.to }, reference })
    next_id += 1
  }

  var references = List<Reference>(), done = 0
  for Placed { span, reference } in all.sorted_by(it => it.span.from) {
    references.push(Reference {
      ..reference,
      lead: @text[done..span.from],
      written: span.of(@text),
    })

    done = span.to
  }

  Note { ..was, references, ending: @text[done..] }
}
