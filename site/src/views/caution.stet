import ../attention
import ../desk

// Reminds the editor that the output isn't final while anything is in doubt.
pub view OpenQueries() {
  first = desk.citations.first_where(citation => citation.needs_editor()) else return
  count = desk.counts.queries

  <p class="caution">
    "{count.with_noun("query is", "queries are")} still open. "
    "What's in doubt is flagged in the text, and isn't indexed. "
    <button class="link" on.click={attention.go_to(first)}>
      "Go to the query in note {first.note}"
    </button>
  </p>
}
