// Edits a passage and its note, and shows how the note will be read.
import widgets/dialog
import ../desk
import ../print/edition { SetPassage }
import ../print/wording { Run, in_full }
import ../editing/revising { Draft, revised }
import ../rules/chapter { Chapter, Reference, Setting }
import ./passage { passage_name }
import ./type { Runs }

pub view EditDialog(passage: SetPassage, on.close) {
  var draft = Draft.of(passage)
  var is_asking = false

  fn save() {
    desk.revise(passage.id, @draft)
    on.close()
  }

  fn escape() {
    if @draft == Draft.of(passage) { on.close() } else { @is_asking = true }
  }

  <dialog.AlertDialog class="edit" aria-label="Edit the passage" on.close={escape()}>
    <h2>"Edit {passage_name(passage)}"</h2>
    <form on.submit={save()}>
      <label>"Passage" <textarea value={edit @draft.before}></textarea></label>
      if not passage.prose.after.is_empty() {
        <label>"After the note's number" <textarea value={edit @draft.after}></textarea></label>
      }
      <label>
        "Set it as"
        <select value={edit @draft.setting}>
          for setting in Setting.all { <option value={setting.name}>{setting.label}</option> }
        </select>
      </label>
      <label>
        "Note"
        <textarea
          aria-label="Note"
          autofocus
          spellcheck="false"
          value={edit @draft.note}
        ></textarea>
        <small>"Write it as it should read here. The other notes keep their sources."</small>
      </label>
      <Preview
        chapter={revised(desk.chapter, desk.edition, passage.id, @draft)}
        passage_id={passage.id}
      />
      <footer>
        <button type="button" on.click={on.close()}>"Cancel"</button>
        <button class="primary" disabled={@draft.is_blank()}>"Save"</button>
      </footer>
    </form>
  </dialog.AlertDialog>
  if @is_asking {
    <DiscardQuestion on.keep={@is_asking = false} on.discard={on.close()}/>
  }
}

// This takes Escape for itself. With dialog.confirm, Chromium may give one press to both dialogs,
// and the question is then asked again at once.
view DiscardQuestion(on.keep, on.discard) {
  <dialog.AlertDialog
    aria-label="Discard your edit?"
    on.close={on.keep()}
    on.keydown.escape.prevent={on.keep()}
  >
    <h2>"Discard your edit?"</h2>
    <footer>
      <button type="button" autofocus on.click={on.keep()}>"Keep editing"</button>
      <button type="button" class="danger" on.click={on.discard()}>"Discard"</button>
    </footer>
  </dialog.AlertDialog>
}

view Preview(chapter: Chapter, passage_id: Int) {
  passages = chapter.passages()
  references = (passages.first_where(it => it.id == passage_id) else return).references()

  <section class="preview" aria-label="How the note is read">
    <h3>
      if references.is_empty() { "It cites nothing" } else { "It cites" }
    </h3>
    <ol>
      for i, reference in references key i {
        <li class.doubt={reference.target is :query(_) | :notes([]) | :unread}>
          <Runs runs={meaning(chapter, reference)}/>
        </li>
      }
    </ol>
  </section>
}

fn meaning(chapter: Chapter, reference: Reference) -> List<Run> {
  match reference.target {
    :source(cite, _) => in_full(chapter.sources[cite.source], cite.pin)
    :notes([]) | :query(_) => [Run { text: "“{reference.written}”, which will be queried" }]
    :notes(_) => [Run { text: reference.written }]
    :unread => [Run { text: "“{reference.written}”, which can't be read and won't be indexed" }]
  }
}
