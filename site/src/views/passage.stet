// One passage on the workbench: its words, and its note with each reference marked.
import icons { Icon }
import ../desk
import ../print/edition { Citation, SetNote, SetPassage }
import ./tool { Tool }
import ./type { Runs, Words, ink }

// What a passage's buttons call it.
pub fn passage_name(passage: SetPassage) -> Text {
  if passage.note is some(note) {
    "note {note.number}"
  } else {
    "“{passage.prose.before.first_chars(30)}”"
  }
}

pub view PassageRow(passage: SetPassage) {
  <div class="passage">
    <div class="matter">
      if not passage.prose.is_empty() {
        <p class="words" class.heading={passage.prose.setting == :heading}>
          <Words passage={passage}/>
        </p>
      }
      if passage.note is some(note) { <NoteLine note={note}/> }
    </div>
    <Tools id={passage.id} name={passage_name(passage)}/>
  </div>
}

// A passage that reaches another page is drawn anew there, so its button is given the focus again.
fn step(passage_id: Int, is_later: Bool) {
  if is_later { desk.move_later(passage_id) } else { desk.move_earlier(passage_id) }
  Window.focus("{if is_later { "later" } else { "earlier" }}-{passage_id}")
}

view Tools(id: Int, name: Str) {
  <div class="tools">
    <Tool
      icon={icons.arrow_up}
      label="Move {name} earlier"
      id="earlier-{id}"
      on.click={step(id, is_later: false)}
    />
    <Tool
      icon={icons.arrow_down}
      label="Move {name} later"
      id="later-{id}"
      on.click={step(id, is_later: true)}
    />
    <Tool icon={icons.trash_2} label="Remove {name}" on.click={desk.remove(id)}/>
  </div>
}

view NoteLine(note: SetNote) {
  <div class="note" id="note-{note.number}">
    <span class="note-number">"{note.number}"</span>
    <p class="note-text">
      for citation in note.citations {
        {citation.lead}
        <Mark citation={citation}/>
      }
      {note.ending}
    </p>
  </div>
}

view Mark(citation: Citation) {
  <span
    class="mark"
    class.reworded={desk.reworded.has(citation.id)}
    class.queried={citation.needs_editor()}
    data-ink={citation.cite().map(cite => ink(cite.source))}
  >
    <Runs runs={citation.runs}/>
  </span>
}
