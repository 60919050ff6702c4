// The finished chapter, set as pages with their notes at the foot, and then its table.
import browser
import icons { Icon }
import widgets/toasts
import ../desk
import ../print/edition { Paragraph, SetNote, SetPage }
import ../print/plain_text { by_kind, chapter_text, page_list, table_text }
import ../print/rich_text { rich_text }
import ../print/wording { in_full }
import ./type { Runs, Words }

fn the_table() -> Text { table_text(desk.authorities, desk.chapter.sources) }

fn download_rich_text() {
  text = rich_text(desk.edition, desk.authorities, desk.chapter.sources)
  Files.download(Files.from_bytes("chapter.rtf", "application/rtf", text))
}

action copy_text(text: Text, what: Text) {
  skip if running

  if await Clipboard.write(text) {
    toasts.show("{what} is copied.", kind: :success)
  } else {
    toasts.show("This browser wouldn't copy it.", kind: :error)
  }
}

pub view CleanCopy() {
  <div class="exports">
    <button on.click={download_rich_text()}>
      <Icon name={icons.file_text}/>"Download for Word"
    </button>
    <button on.click={copy_text(chapter_text(desk.edition), "The chapter")}>
      <Icon name={icons.copy_icon}/>"Copy the chapter"
    </button>
    <button on.click={copy_text(the_table(), "The table")}>
      <Icon name={icons.copy_icon}/>"Copy the table"
    </button>
    <button on.click={Files.download(File([chapter_text(desk.edition)], "chapter.txt"))}>
      <Icon name={icons.download}/>"Download as text"
    </button>
    <button on.click={Window.print()}><Icon name={icons.printer}/>"Print"</button>
  </div>
  <div class="proofs">
    for page in desk.edition.pages { <ProofPage page={page}/> }
    <TablePage/>
  </div>
}

view ProofPage(page: SetPage) {
  <article class="proof" id="proof-{page.number}" aria-label="Page {page.number}">
    <div class="body">
      for i, paragraph in page.paragraphs() key i {
        if paragraph.is_heading {
          <h2><Sentences paragraph={paragraph}/></h2>
        } else {
          <p><Sentences paragraph={paragraph}/></p>
        }
      }
    </div>
    if not page.notes().is_empty() {
      <div class="footnotes">
        for note in page.notes() key note.number { <Footnote note={note}/> }
      </div>
    }
    <footer>"{page.number}"</footer>
  </article>
}

view Sentences(paragraph: Paragraph) {
  for passage in paragraph.passages {
    <Words passage={passage}/>
    " "
  }
}

view Footnote(note: SetNote) {
  <p>
    "{note.number}. "
    for citation in note.citations {
      {citation.lead}
      <span class.flagged={citation.needs_editor()}><Runs runs={citation.runs}/></span>
    }
    {note.ending}
  </p>
}

view TablePage() {
  <article class="proof table-page" aria-label="Table of authorities">
    <h2>"Table of Authorities"</h2>
    if desk.authorities.is_empty() { <p>"The chapter cites no authorities."</p> }
    for kind, rows in by_kind(desk.authorities, desk.chapter.sources) {
      <h3>{kind.heading}</h3>
      <dl>
        for row in rows {
          source = desk.chapter.sources.get(row.source) else continue
          <div>
            <dt><span><Runs runs={in_full(source)}/></span></dt>
            <dd>{page_list(row.pages)}</dd>
          </div>
        }
      </dl>
    }
  </article>
}
