// Beside the workbench: what's left to settle, the house rules, and what's kept or rewritten.
import icons
import ../attention { Marking }
import ../desk
import ../keeping { form_to_keep }
import ../print/edition { Citation }
import ../print/explaining { why_given_way }
import ./house_rules { HouseRulesForm }
import ./tool { Tool }
import ./type { Runs, ink }

pub view Sidebar() {
  <div class="sidebar">
    <Legend/>
    <Queries/>
    <UnreadWords/>
    <section aria-label="House rules">
      <h2>"House rules"</h2>
      <HouseRulesForm/>
    </section>
    <Kept/>
    <Repairs/>
  </div>
}

view Legend() {
  <section class="legend" aria-label="How it works">
    <p>
      "Drag a passage, or use its arrows, and the shorthand is rewritten. Click a citation to trace it."
    </p>
    <p class="key" aria-hidden="true">
      <span class="in-full">"In full"</span>
      <span class="short">"Shorthand"</span>
      <span class="changed">"Just changed"</span>
    </p>
  </section>
}

view Queries() {
  live open = desk.citations.filter(citation => citation.needs_editor())

  <section aria-label="Queries">
    <h2>"Queries " <span class="badge">"{@open.size}"</span></h2>
    if @open.is_empty() { <p class="quiet">"Nothing is in doubt."</p> }
    <ul class="queries">
      for citation in @open {
        <li>
          <Item note={citation.note} on.follow={attention.go_to(citation)}>
            <span class="doubt">"{citation.written}"</span>
          </Item>
        </li>
      }
    </ul>
  </section>
}

view UnreadWords() {
  <section aria-label="Unread words">
    <h2>"Unread words " <span class="badge">"{desk.unread.size}"</span></h2>
    if desk.unread.is_empty() { <p class="quiet">"Nothing is unread."</p> }
    <ul class="unread">
      for unread in desk.unread {
        <li>
          <Item note={unread.note} on.follow={attention.go_to_note(unread.note)}>
            {unread.words}
          </Item>
          <Tool
            icon={icons.highlighter}
            label="Mark “{unread.words}” in note {unread.note}"
            on.click={attention.set_marking(Marking {
              passage: unread.passage,
              unread: unread.index,
            })}
          />
        </li>
      }
    </ul>
  </section>
}

view Kept() {
  live kept = desk.citations.filter(citation => citation.kept is not none)

  fn let_go(citation: Citation, row: Int) {
    desk.let_go(citation)
    focus_near("kept", row, @kept)
  }

  <section id="kept" aria-label="Kept citations" tabindex="-1">
    <h2>"Kept " <span class="badge">"{@kept.size}"</span></h2>
    if @kept.is_empty() { <p class="quiet">"No repair has been turned down."</p> }
    <ul class="kept">
      for row, citation in @kept {
        <li>
          <Item id="kept-{citation.id}" note={citation.note} on.follow={attention.go_to(citation)}>
            <Printed citation={citation}/>
            if why_given_way(citation) is some(words) { " " <small>{words}</small> }
          </Item>
          <button
            class="small choose"
            aria-label="Follow the house rules in note {citation.note}"
            aria-describedby="kept-{citation.id}"
            on.click={let_go(citation, row)}
          >
            "Follow the house rules"
          </button>
        </li>
      }
    </ul>
  </section>
}

view Repairs() {
  live rewritten = desk.citations.filter(citation => citation.is_rewritten())

  fn keep_form(citation: Citation, row: Int) {
    desk.keep_form(citation)
    focus_near("repair", row, @rewritten)
  }

  <section id="repair" aria-label="Repairs" tabindex="-1">
    <h2>"Repairs " <span class="badge">"{@rewritten.size}"</span></h2>
    if @rewritten.is_empty() {
      <p class="quiet">"Every citation reads as the author wrote it."</p>
    }
    <ul class="repairs">
      for row, citation in @rewritten {
        <li>
          <Item
            id="repair-{citation.id}"
            note={citation.note}
            on.follow={attention.go_to(citation)}
          >
            <del>{citation.written}</del>
            " "
            <ins><Printed citation={citation}/></ins>
          </Item>
          if form_to_keep(citation, desk.chapter.sources) is not none {
            <button
              class="small choose"
              aria-label="Keep the author's form in note {citation.note}"
              aria-describedby="repair-{citation.id}"
              on.click={keep_form(citation, row)}
            >
              "Keep the author's form"
            </button>
          }
        </li>
      }
    </ul>
  </section>
}

// The button that was pressed has gone, so the focus keeps her place in its list.
fn focus_near(list: Str, row: Int, rows: [Citation]) {
  Window.focus(if rows.is_empty() { list } else { "{list}-{rows[min(row, rows.size - 1)].id}" })
}

view Printed(citation: Citation) {
  <span class="printed" data-ink={citation.cite().map(cite => ink(cite.source))}>
    <Runs runs={citation.runs}/>
  </span>
}

view Item(note: Int, on.follow, children: view(), ...button) {
  <button class="plain item" on.click={on.follow()} ...>
    <span class="where">"Note {note} "</span>
    <span class="what">children()</span>
  </button>
}
