// Pieces of set type that several views share.
import ../print/edition { SetPassage }
import ../print/wording { Run }
import ../rules/source { SourceId }

pub view Runs(runs: [Run]) {
  for i, run in runs key i {
    if run.is_italic { <i>{run.text}</i> } else { {run.text} }
  }
}

// A passage's own words, with the call to its note.
pub view Words(passage: SetPassage) {
  {passage.prose.before}
  if passage.note is some(note) { <sup>"{note.number}"</sup> }
  {passage.prose.after}
}

// Each source has one of the inks in style.css, wherever it's drawn.
pub fn ink(source: SourceId) -> Int { source % 10 }
