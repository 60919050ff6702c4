// Names a source, refiles it, or merges it with another.
import widgets/dialog
import ../amending/naming { Label }
import ../desk
import ../print/wording { in_full }
import ../rules/source { Source, SourceId }
import ./label_fields { LabelFields }
import ./merge_form { MergeForm }
import ./type { Runs }

pub view SourceDialog(id: SourceId, source: Source, on.close) {
  var label = Label { kind: source.filed_kind(), name: source.editor_name }

  fn save() {
    desk.relabel(id, @label)
    on.close()
  }

  <dialog.AlertDialog class="amend" aria-label="Name, refile or merge" on.close={on.close()}>
    <h2><Runs runs={in_full(source)}/></h2>
    <form on.submit={save()}>
      <LabelFields
        source={source}
        label={@label}
        on.kind={@label.kind = value}
        on.name={@label.name = value}
      />
      <footer>
        <button type="button" on.click={on.close()}>"Cancel"</button>
        <button class="primary">"Save"</button>
      </footer>
    </form>
    <MergeForm id={id} on.close={on.close()}/>
  </dialog.AlertDialog>
}
