// One passage on the workbench: its words, and its note with each reference marked.
import icons { Icon }
import ../attention { Marking }
import ../desk
import ../print/edition { Citation, SetNote, SetPassage }
import ./margin { Margin }
import ./query_card { QueryCard }
import ./source_card { SourceCard }
import ./tool { Tool }
import ./type { Runs, Words, ink }

// What a passage's buttons call it.
pub fn passage_name(passage: SetPassage) -> Text {
  if passage.note is some(note) {
    "note {note.number}"
  } else {
    "“{passage.prose.before.first_chars(30)}”"
  }
}

pub view PassageRow(passage: SetPassage) {
  <div class="passage">
    if not passage.prose.is_empty() {
      <p class="words" data-setting={passage.prose.setting.name}>
        <Words passage={passage}/>
      </p>
    }
    <Margin strands={desk.threads.by_passage.get(passage.id) else []}/>
    if passage.note is some(note) {
      <NoteLine note={note} on.revise={attention.set_editing(passage.id)}/>
    }
    <Tools id={passage.id} name={passage_name(passage)} has_note={passage.note is not none}/>
  </div>
}

// A passage that reaches another page is drawn anew there, so its button is given the focus again.
fn step(passage_id: Int, is_later: Bool) {
  if is_later { desk.move_later(passage_id) } else { desk.move_earlier(passage_id) }
  Window.focus("{if is_later { "later" } else { "earlier" }}-{passage_id}")
}

view Tools(id: Int, name: Str, has_note: Bool) {
  <div class="tools">
    <Tool
      icon={icons.arrow_up}
      label="Move {name} earlier"
      id="earlier-{id}"
      on.click={step(id, is_later: false)}
    />
    <Tool
      icon={icons.arrow_down}
      label="Move {name} later"
      id="later-{id}"
      on.click={step(id, is_later: true)}
    />
    <Tool
      icon={icons.highlighter}
      label="Mark a citation in {name}"
      disabled={not has_note}
      on.click={attention.set_marking(Marking { passage: id })}
    />
    <Tool icon={icons.pencil} label="Edit {name}" on.click={attention.set_editing(id)}/>
    <Tool
      icon={icons.trash_2}
      label="Remove {name}"
      on.click={desk.remove(id, event)}
      on.keydown.enter={if event.repeat { event.prevent_default() }}
    />
  </div>
}

view NoteLine(note: SetNote, on.revise) {
  <div class="note" id="note-{note.number}" tabindex="-1">
    former = former_number(note)
    <span class="note-number" data-tip={former} tabindex={former.map(_ => 0)}>"{note.number}"</span>
    <div class="note-body">
      <p class="note-text">
        for citation in note.citations {
          {citation.lead}
          <Mark citation={citation}/>
        }
        {note.ending}
      </p>
      for citation in note.citations {
        if citation.needs_editor() { <QueryCard citation={citation} on.revise={on.revise()}/> }
        if citation.id == attention.selected { <SourceCard citation={citation}/> }
      }
    </div>
  </div>
}

fn former_number(note: SetNote) -> Text? {
  pasted_as = try note.pasted_as
  if pasted_as == note.number { none } else { "Pasted as note {pasted_as}" }
}

// A resolved reference opens its card. It isn't a <button>, which couldn't wrap with its sentence.
view Mark(citation: Citation) {
  if citation.cite() is some(cite) {
    <span
      class="mark"
      class.reworded={desk.reworded.has(citation.id)}
      class.kin={attention.selected_source == cite.source}
      id="mark-{citation.id}"
      role="button"
      tabindex="0"
      aria-expanded={citation.id == attention.selected}
      data-ink={ink(cite.source)}
      on.click={attention.toggle(citation)}
      on.keydown.enter={attention.toggle(citation)}
      on.keydown.space.prevent={attention.toggle(citation)}
    >
      <Runs runs={citation.runs}/>
    </span>
  } else {
    <span
      class="mark"
      class.reworded={desk.reworded.has(citation.id)}
      class.queried={citation.needs_editor()}
      id="mark-{citation.id}"
      tabindex="-1"
    >
      <Runs runs={citation.runs}/>
    </span>
  }
}
