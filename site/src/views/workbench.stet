// The chapter as a list of passages on each page, for the editor to rearrange.
import extra/sortable
import ../desk
import ../rules/arranging { Place }
import ./margin { Margin }
import ./passage { PassageRow, passage_name }

pub view Workbench() {
  live lists = desk.edition.pages.map(page => page.passages)
  live board = sortable.board(
    @lists,
    passage => passage.id,
    passage => passage_name(passage),
    on.move: desk.move(value.id, Place { page: value.to.list, index: value.to.index }),
  )

  <div
    class="sheet"
    class.long={@lists.sum(list => list.size) > 200}
    tabindex="-1"
    style.--lanes={desk.threads.lanes}
  >
    for index, page in desk.edition.pages {
      <section class="leaf" id="page-{page.number}">
        <div class="page-head">
          <Margin strands={desk.threads.by_page.get(page.number) else []}/>
          <h2 class="folio">"Page {page.number}"</h2>
        </div>
        <sortable.Column
          board={@board}
          index={index}
          label="Page {page.number}"
          by_handle_only
          class="passages"
        >
          view row(passage) { <PassageRow passage={passage}/> }
        </sortable.Column>
      </section>
    }
  </div>
}
