// The card under a note that traces one of its references back to its source.
import icons
import ../attention
import ../desk
import ../keeping { form_to_keep }
import ../print/edition { Citation }
import ../print/explaining { how_traced, why_given_way, why_this_form }
import ../print/wording { in_full }
import ./tool { Tool }
import ./type { Runs, ink }

pub view SourceCard(citation: Citation) {
  :source(cite, origin, choice) = citation.sense else return
  source = desk.chapter.sources.get(cite.source) else return

  <aside class="source-card" aria-label="Source" data-ink={ink(cite.source)}>
    <header>
      <p class="authority"><Runs runs={in_full(source, cite.pin)}/></p>
      <Tool icon={icons.x} label="Close the source" on.click={close(citation.id)}/>
    </header>
    <p class="why">{why_this_form(choice)}</p>
    if why_given_way(citation) is some(words) { <p class="given-way">{words}</p> }
    <p class="how">"{how_traced(cite, origin)}: “{citation.written}”"</p>
    <p class="trail">
      "Cited in notes "
      for other in desk.citations_of(cite.source) {
        <button
          class="small"
          aria-label="Go to note {other.note}"
          aria-current={if other.note == citation.note { "true" } else { "false" }}
          on.click={attention.go_to(other)}
        >
          "{other.note}"
        </button>
      }
    </p>
    <div class="actions">
      is_kept = citation.kept is not none
      if is_kept or form_to_keep(citation, desk.chapter.sources) is not none {
        <button class="small" on.click={toggle_kept(citation)}>
          if is_kept { "Follow the house rules" } else { "Keep the author's form" }
        </button>
      }
      <button class="small" on.click={attention.set_amending(cite.source)}>
        "Name, refile or merge…"
      </button>
    </div>
  </aside>
}

// If letting go leaves no repair to turn down, the button goes, and the citation takes the focus.
fn toggle_kept(citation: Citation) {
  id = citation.id
  if citation.kept is none { return desk.keep_form(citation) }
  desk.let_go(citation)
  now = desk.citations.first_where(it => it.id == id) else return
  if form_to_keep(now, desk.chapter.sources) is none { Window.focus("mark-{id}") }
}

fn close(citation_id: Int) {
  attention.dismiss()
  Window.focus("mark-{citation_id}")
}
