// What the editor is looking at.
import ./desk
import ./print/edition { Citation }
import ./rules/source { SourceId }

pub table Screen | label: Str {
  notes          | "Notes"
  authorities    | "Authorities"
  clean_copy     | "Clean copy"
}

pub var screen = Screen.notes

// The id of the reference whose card is open.
pub var selected: Int? = none

pub live selected_source = desk.citations.first_where(it => it.id == @selected)?.cite()?.source

// The id of the passage that's being edited.
pub var editing: Int? = none

pub fn set_editing(passage_id: Int?) { @editing = passage_id }

// The passage whose note is being marked, and which of its unread words to begin with.
pub data Marking { passage: Int, unread: Size = 0 }

pub var marking: Marking? = none

pub fn set_marking(marking: Marking?) { @marking = marking }

// The source that's being named, refiled or merged.
pub var amending: SourceId? = none

pub fn set_amending(source: SourceId?) { @amending = source }

pub fn open(screen: Screen) {
  @screen = screen
  Window.scroll_to("top")
}

pub fn toggle(citation: Citation) {
  @selected = if @selected == citation.id { none } else { citation.id }
}

pub fn dismiss() { @selected = none }

pub fn go_to(citation: Citation) {
  @screen = :notes
  @selected = citation.id
  Window.scroll_to("note-{citation.note}")
  Window.focus("mark-{citation.id}")
}

pub fn go_to_note(number: Int) {
  Window.scroll_to("note-{number}")
  Window.focus("note-{number}")
}
