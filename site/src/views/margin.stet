// The threads beside one row of the workbench. The notes say the same in words.
import ../attention
import ../print/threads { Strand }
import ./type { ink }

pub view Margin(strands: [Strand]) {
  <div class="margin" aria-hidden="true">
    for strand in strands {
      <span
        class="strand"
        class.up={strand.goes_up}
        class.down={strand.goes_down}
        class.faint={attention.selected_source is some(source) and source != strand.source}
        data-ink={ink(strand.source)}
        style.--lane={strand.lane}
      >
        if strand.knot is some(knot) { <span class="knot knot-{knot.name}"></span> }
      </span>
    }
  </div>
}
