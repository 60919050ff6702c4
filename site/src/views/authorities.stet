// The table of authorities, to search and sort, with a way to each page that it lists.
import fields
import icons
import extra/data_table
import ../attention
import ../desk
import ../print/plain_text { page_list }
import ../print/wording { in_full, plain }
import ../rules/authorities { Authority }
import ../rules/source { SourceId }
import ./tool { Tool }
import ./type { Runs, ink }

data Row { source: SourceId, authority: Text, kind: Text, references: Int, pages: Text }
Row is fields.Fields

fn row_for(authority: Authority) -> Row {
  source = desk.chapter.sources[authority.source]
  Row {
    source: authority.source,
    authority: plain(in_full(source)),
    kind: source.filed_kind().label,
    references: desk.citations.count(citation => citation.cite()?.source == authority.source),
    pages: page_list(authority.pages),
  }
}

pub view Authorities() {
  live columns = [
    data_table.column("authority", "Authority"),
    data_table.column("kind", "Kind", width: 130),
    data_table.column("references", "References", width: 130, numeric: true, searchable: false),
    data_table.column("pages", "Pages", sortable: false, width: 280),
    data_table.actions_column("Changes"),
  ]
  live rows = desk.authorities.map(authority => row_for(authority))
  live table = data_table.table(@rows, row => "{row.source}", @columns, is_paged: false)

  <div class="authorities">
    <header>
      <p>"Every page that relies on an authority is listed, even if it only says " <i>"id."</i></p>
      <data_table.Search table={@table} label="Search the authorities"/>
    </header>
    <data_table.Table
      table={@table}
      label="Table of authorities"
      empty="The chapter cites no authorities."
    >
      view cell(row, field) {
        match field {
          "authority" => <Name source={row.source}/>
          "pages" => <Pages source={row.source}/>
          "actions" => {
            <Tool
              icon={icons.pencil}
              label="Name, refile or merge {row.authority}"
              on.click={attention.set_amending(row.source)}
            />
          }
          else => "{@table.cell_text(row, field)}"
        }
      }
    </data_table.Table>
  </div>
}

view Name(source: SourceId) {
  found = desk.chapter.sources.get(source) else return

  <span class="name" data-ink={ink(source)}><Runs runs={in_full(found)}/></span>
}

view Pages(source: SourceId) {
  authority = desk.authorities.first_where(it => it.source == source) else return

  <span class="pages" data-ink={ink(source)}>
    for page in authority.pages {
      <button class="small" data-tip="Show it on page {page}" on.click={show(source, page)}>
        "{page}"
      </button>
    }
  </span>
}

fn show(source: SourceId, page_number: Int) {
  page = desk.edition.pages.first_where(it => it.number == page_number) else return
  on_page = page.notes().flat_map(note => note.citations)
  attention.go_to(on_page.first_where(it => it.cite()?.source == source) else return)
}
