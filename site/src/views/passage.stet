// One passage on the workbench: its words, and its note with each reference marked.
import ../print/edition { Citation, SetNote, SetPassage }
import ./type { Runs, Words, ink }

pub view PassageRow(passage: SetPassage) {
  <div class="passage">
    <div class="matter">
      if not passage.prose.is_empty() {
        <p class="words" class.heading={passage.prose.setting == :heading}>
          <Words passage={passage}/>
        </p>
      }
      if passage.note is some(note) { <NoteLine note={note}/> }
    </div>
  </div>
}

view NoteLine(note: SetNote) {
  <div class="note" id="note-{note.number}">
    <span class="note-number">"{note.number}"</span>
    <p class="note-text">
      for citation in note.citations {
        {citation.lead}
        <Mark citation={citation}/>
      }
      {note.ending}
    </p>
  </div>
}

view Mark(citation: Citation) {
  <span
    class="mark"
    class.queried={citation.needs_editor()}
    data-ink={citation.cite().map(cite => ink(cite.source))}
  >
    <Runs runs={citation.runs}/>
  </span>
}
