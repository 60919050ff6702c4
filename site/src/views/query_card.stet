// The card under a note that asks the editor what a reference means.
import widgets/menus
import ../desk
import ../print/edition { Citation }
import ../print/explaining { question }
import ../print/wording { in_full }
import ../rules/chapter { Query }
import ../rules/source { Cite }
import ./type { Runs }

pub view QueryCard(citation: Citation, on.revise) {
  <aside class="query-card" aria-label="Query in note {citation.note}">
    if citation.sense is :query(query) {
      <p class="question"><b>"“{citation.written}” "</b>{question(query.doubt)}</p>
      <Choices citation={citation} query={query} on.revise={on.revise()}/>
    } else {
      <p class="question">
        <b>"“{citation.written}” "</b>"This points to a note that isn't in the chapter."
      </p>
      <div class="choices">
        <button class="choice" on.click={on.revise()}>"Edit the note…"</button>
      </div>
    }
  </aside>
}

view Choices(citation: Citation, query: Query, on.revise) {
  live waiting =
    desk.citations.count(it => it.sense is :query(other) and other.question == query.question)

  fn choose(choice: Cite) {
    id = citation.id
    desk.answer(query.question, choice)
    Window.focus("mark-{id}")
  }

  <div class="choices">
    for choice in query.choices key choice.source {
      <button class="choice" on.click={choose(choice)}>
        <Wording cite={query.cite_for(choice)}/>
      </button>
    }
  </div>
  <div class="others">
    if not desk.authorities.is_empty() {
      <menus.Menu class="ghost small" popup_class="source-menu">
        view label() {
          if query.choices.is_empty() { "Choose a source…" } else { "Another source…" }
        }
        for row in desk.authorities {
          <menus.MenuItem on.click={choose(Cite { source: row.source })}>
            <Wording cite={Cite { source: row.source }}/>
          </menus.MenuItem>
        }
      </menus.Menu>
    }
    <button class="ghost small" on.click={on.revise()}>"Type it in…"</button>
  </div>
  if @waiting > 1 {
    <p class="shared">"One answer settles the {@waiting} references that wait on it."</p>
  }
}

view Wording(cite: Cite) {
  source = desk.chapter.sources.get(cite.source) else return

  <span><Runs runs={in_full(source, cite.pin)}/></span>
}
