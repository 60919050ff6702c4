// What each stage of the conversion did, in figures.
import ./edition { Citation }

pub data Tally { in_full: Int, traced: Int, carried: Int, queries: Int }

pub fn tally(citations: [Citation]) -> Tally {
  Tally {
    in_full: citations.count(citation => citation.sense is :source(_, :in_full, _)),
    traced: citations.count(it => it.sense is :source(_, :traced | :carried | :answered, _)),
    carried: citations.count(citation => citation.sense is :source(_, :carried, _)),
    queries: citations.count(citation => citation.needs_editor()),
  }
}
