// The stages of the conversion, with what each has done.
import ../desk

pub view Stages() {
  <ol class="stages" aria-label="What was found">
    <Stage count={desk.counts.in_full} one="full citation found" many="full citations found"/>
    <Stage count={desk.counts.traced} one="short form traced" many="short forms traced"/>
    <Stage
      count={desk.counts.carried}
      one="pinpoint carried forward"
      many="pinpoints carried forward"
    />
    <Stage
      count={desk.counts.queries}
      one="query for you"
      many="queries for you"
      class.open={desk.counts.queries > 0}
    />
    <Stage count={desk.authorities.size} one="authority indexed" many="authorities indexed"/>
  </ol>
}

view Stage(count: Int, one: Str, many: Str, ...li) {
  <li ...><b>"{count}"</b>" {if count == 1 { one } else { many }}"</li>
}
