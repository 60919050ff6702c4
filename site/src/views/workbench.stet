// The chapter as a list of passages on each page, for the editor to rearrange.
import ../desk
import ./passage { PassageRow }

pub view Workbench() {
  <div class="sheet">
    for page in desk.edition.pages {
      <section class="leaf" id="page-{page.number}">
        <h2 class="folio">"Page {page.number}"</h2>
        for passage in page.passages { <PassageRow passage={passage}/> }
      </section>
    }
  </div>
}
