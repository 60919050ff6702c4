// Lays out the threads in the margin. Each runs from a source's first citation to its last, with a
// knot at every note that cites it.
import ../rules/source { SourceId }
import ./edition { Edition, SetPassage }

// The margin has no room for more.
const max_lanes = 8

// `first` and `last` count passages from the start of the chapter.
data Thread { source: SourceId, lane: Int = 0, first: Int, last: Int, knots: Int = 0 }

pub type Knot = full | short

// The piece of a thread that's beside one passage, or beside the head of a page.
pub data Strand {
  key source: SourceId,
  lane: Int,
  goes_up: Bool,
  goes_down: Bool,
  knot: Knot? = none,
}

// The strands are found by a passage's id, and by a page's number.
pub data Threads { lanes: Int, by_passage: Map<Int, List<Strand>>, by_page: Map<Int, List<Strand>> }

pub fn weave(edition: Edition) -> Threads {
  threads = give_lanes(spans(edition.pages.flat_map(page => page.passages)))
  lanes = threads.map(thread => thread.lane + 1).max() else 0
  var woven = Threads { lanes, by_passage: Map(), by_page: Map() }, row = 0
  for page in edition.pages {
    woven.by_page[page.number] = threads.filter(it => it.first < row <= it.last).map(it => {
      Strand { source: it.source, lane: it.lane, goes_up: true, goes_down: true }
    })

    for passage in page.passages {
      beside = threads.filter(it => it.first <= row <= it.last)
      woven.by_passage[passage.id] = beside.map(thread => strand(thread, row, passage))
      row += 1
    }
  }

  woven
}

fn spans(passages: [SetPassage]) -> List<Thread> {
  var threads = Map<SourceId, Thread>()
  for row, passage in passages {
    for citation in (passage.note else continue).citations {
      source = (citation.cite() else continue).source
      edit thread = threads.get_or_insert(source, Thread { source, first: row, last: row })
      thread.last = row
      thread.knots += 1
    }
  }

  threads.values().filter(thread => thread.first < thread.last)
}

// The most cited sources choose first, and one that finds no lane free has no thread.
fn give_lanes(threads: [Thread]) -> List<Thread> {
  claim every thread in result { 0 <= thread.lane < max_lanes }

  // Two threads never run together, where one could be followed in place of the other.
  claim every i, a in result {
    every j, b in result {
      i == j or a.lane != b.lane or a.last < b.first or b.last < a.first
    }
  }

  var placed = List<Thread>()
  for thread in threads.sorted_by(thread => -thread.knots) {
    for lane in 0..max_lanes {
      if placed.all(it => it.lane != lane or it.last < thread.first or thread.last < it.first) {
        placed.push(Thread { ..thread, lane })
        break
      }
    }
  }

  placed
}

fn strand(thread: Thread, row: Int, passage: SetPassage) -> Strand {
  Strand {
    source: thread.source,
    lane: thread.lane,
    goes_up: thread.first < row,
    goes_down: row < thread.last,
    knot: knot(thread.source, passage),
  }
}

fn knot(source: SourceId, passage: SetPassage) -> Knot? {
  citation = try (try passage.note).citations.first_where(it => it.cite()?.source == source)
  if citation.sense is :source(_, _, choice) and choice.form is :full(_) { :full } else { :short }
}
