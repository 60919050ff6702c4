import ../amending/naming { Label, may_name }
import ../rules/source { Kind, Source }

// The kind and the short name that the editor gives a source.
pub view LabelFields(source: Source, label: Label, on.kind: Kind, on.name: Text) {
  is_nameable = may_name(source, label.kind)

  <div class="label-fields">
    <label>
      "Kind"
      <select aria-label="Kind" value={label.kind} on.change={on.kind(value)}>
        for kind in Kind.all { <option value={kind.name}>{kind.label}</option> }
      </select>
    </label>
    <label>
      "Short name"
      <input
        aria-label="Short name"
        autocomplete="off"
        disabled={not is_nameable}
        placeholder={source.name()}
        value={if is_nameable { label.name[..] } else { "" }}
        on.input={on.name(value)}
      />
      <small>
        if is_nameable {
          "Optional. Yours outranks any other."
        } else {
          "Legislation takes no name."
        }
      </small>
    </label>
  </div>
}
