// The card under a note that traces one of its references back to its source.
import icons
import ../attention
import ../desk
import ../print/edition { Citation }
import ../print/explaining { how_traced, why_this_form }
import ../print/wording { in_full }
import ./tool { Tool }
import ./type { Runs, ink }

pub view SourceCard(citation: Citation) {
  :source(cite, origin, choice) = citation.sense else return
  source = desk.chapter.sources.get(cite.source) else return

  <aside class="source-card" aria-label="Source" data-ink={ink(cite.source)}>
    <header>
      <p class="authority"><Runs runs={in_full(source, cite.pin)}/></p>
      <Tool icon={icons.x} label="Close the source" on.click={close(citation.id)}/>
    </header>
    <p class="why">{why_this_form(choice)}</p>
    <p class="how">"{how_traced(cite, origin)}: “{citation.written}”"</p>
    <p class="trail">
      "Cited in notes "
      for other in desk.citations_of(cite.source) {
        <button
          class="small"
          aria-label="Go to note {other.note}"
          aria-current={if other.note == citation.note { "true" } else { "false" }}
          on.click={attention.go_to(other)}
        >
          "{other.note}"
        </button>
      }
    </p>
    <button class="small amend" on.click={attention.set_amending(cite.source)}>
      "Name, refile or merge…"
    </button>
  </aside>
}

fn close(citation_id: Int) {
  attention.dismiss()
  Window.focus("mark-{citation_id}")
}
