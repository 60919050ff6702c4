// Beside the workbench: what's left to settle, the house rules, and what has been rewritten.
import icons
import ../attention { Marking }
import ../desk
import ./house_rules { HouseRulesForm }
import ./tool { Tool }
import ./type { Runs, ink }

pub view Sidebar() {
  <div class="sidebar">
    <Legend/>
    <Queries/>
    <UnreadWords/>
    <section aria-label="House rules">
      <h2>"House rules"</h2>
      <HouseRulesForm/>
    </section>
    <Repairs/>
  </div>
}

view Legend() {
  <section class="legend" aria-label="How it works">
    <p>
      "Drag a passage, or use its arrows, and the shorthand is rewritten. Click a citation to trace it."
    </p>
    <p class="key" aria-hidden="true">
      <span class="in-full">"In full"</span>
      <span class="short">"Shorthand"</span>
      <span class="changed">"Just changed"</span>
    </p>
  </section>
}

view Queries() {
  live open = desk.citations.filter(citation => citation.needs_editor())

  <section aria-label="Queries">
    <h2>"Queries " <span class="badge">"{@open.size}"</span></h2>
    if @open.is_empty() { <p class="quiet">"Nothing is in doubt."</p> }
    <ul class="queries">
      for citation in @open {
        <li>
          <Item note={citation.note} on.follow={attention.go_to(citation)}>
            <span class="doubt">"{citation.written}"</span>
          </Item>
        </li>
      }
    </ul>
  </section>
}

view UnreadWords() {
  <section aria-label="Unread words">
    <h2>"Unread words " <span class="badge">"{desk.unread.size}"</span></h2>
    if desk.unread.is_empty() { <p class="quiet">"Nothing is unread."</p> }
    <ul class="unread">
      for unread in desk.unread {
        <li>
          <Item note={unread.note} on.follow={attention.go_to_note(unread.note)}>
            {unread.words}
          </Item>
          <Tool
            icon={icons.highlighter}
            label="Mark “{unread.words}” in note {unread.note}"
            on.click={attention.set_marking(Marking {
              passage: unread.passage,
              unread: unread.index,
            })}
          />
        </li>
      }
    </ul>
  </section>
}

view Repairs() {
  live rewritten = desk.citations.filter(citation => citation.is_rewritten())

  <section aria-label="Repairs">
    <h2>"Repairs " <span class="badge">"{@rewritten.size}"</span></h2>
    if @rewritten.is_empty() {
      <p class="quiet">"Every citation reads as the author wrote it."</p>
    }
    <ul class="repairs">
      for citation in @rewritten {
        <li>
          <Item note={citation.note} on.follow={attention.go_to(citation)}>
            <del>{citation.written}</del>
            " "
            <ins data-ink={citation.cite().map(cite => ink(cite.source))}>
              <Runs runs={citation.runs}/>
            </ins>
          </Item>
        </li>
      }
    </ul>
  </section>
}

view Item(note: Int, on.follow, children: view()) {
  <button class="plain item" on.click={on.follow()}>
    <span class="where">"Note {note} "</span>
    <span class="what">children()</span>
  </button>
}
