// What the text of a note says, before any of it is traced to a source.
import ../rules/reading { Form }
import ../rules/source { Source }
import ./span { Span }

pub type Mention =
  | full(source: Source, pin: Text)
  | short(Form)
  | notes(List<Int>)
  | queried(pin: Text)
  | unread

// A mention, the bytes of the note that it takes up, and the opinion that's named for it.
pub data Found { mention: Mention, from: Int, to: Int, opinion: Text? = none }

pub fn Found.span(self) -> Span { Span { from: @from, to: @to } }
