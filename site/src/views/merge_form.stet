// Chooses the row to merge a source with, the wording that stays, and what becomes of the
// pinpoints.
import widgets/combobox
import ../amending/merging { are_paged_apart, can_merge }
import ../desk
import ../print/wording { in_full, plain }
import ../rules/source { SourceId }
import ./type { Runs }

data Row { key source: SourceId, text: Text }

pub view MergeForm(id: SourceId, on.close) {
  var search = ""

  live rows = desk.authorities.filter(it => it.source != id).map(it => {
    Row { source: it.source, text: plain(in_full(desk.chapter.sources[it.source])) }
  })

  live found = @rows.filter(row => row.text.lower_ascii().contains(@search.trim().lower_ascii()))

  var picked: Row? = none

  <section class="merge" aria-label="Merge">
    <label>
      "Merge with"
      <combobox.Combobox
        aria-label="Merge with"
        placeholder="Search the other rows"
        mode={:auto_highlight}
        popup_class="source-menu"
        no_options="No other row has those words."
        text={@search}
        options={@found}
        on.input={(@search, @picked) = (value, none)}
        on.pick={(@search, @picked) = (value.text, value)}
      >
        view row(option) { {option.text} }
      </combobox.Combobox>
    </label>
    if @picked is some(other) and @rows.has(other) {
      <Terms key={other.source} own={id} other={other.source} on.close={on.close()}/>
    }
  </section>
}

view Terms(own: SourceId, other: SourceId, on.close) {
  var keeps_own = true
  var pins_carry: Bool? = none

  (some(a), some(b)) = (desk.chapter.sources.get(own), desk.chapter.sources.get(other)) else return

  if not can_merge(a, b) {
    <p class="danger" role="alert">
      "These can't be merged. A code's section or a rule merges only with the same section or rule."
    </p>
    return
  }

  is_asked = are_paged_apart(a, b)

  <form
    on.submit={
      (kept, lost) = if @keeps_own { (own, other) } else { (other, own) }
      desk.merge(kept, lost, pins_carry: not is_asked or @pins_carry == true)
      on.close()
    }
  >
    <fieldset>
      <legend>"Whose wording stays?"</legend>
      for is_own in [true, false] {
        <label>
          <input
            type="radio"
            name="kept"
            checked={@keeps_own == is_own}
            on.change={(@keeps_own, @pins_carry) = (is_own, none)}
          />
          <span class="wording">
            <Runs runs={in_full(if is_own { a } else { b })}/>
          </span>
        </label>
      }
    </fieldset>
    if is_asked {
      <fieldset>
        <legend>"Do the other's pinpoints carry over?"</legend>
        <small>"The two differ in volume, first page or edition."</small>
        for carries in [true, false] {
          <label>
            <input
              type="radio"
              name="pins"
              checked={@pins_carry == carries}
              on.change={@pins_carry = carries}
            />
            if carries { "Yes, keep them" } else { "No, drop them" }
          </label>
        }
      </fieldset>
    }
    <footer>
      <button class="primary" disabled={is_asked and @pins_carry is none}>"Merge"</button>
    </footer>
  </form>
}
