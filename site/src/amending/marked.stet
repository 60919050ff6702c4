// Makes a source of the words that the editor has marked. It prints as just those words. They're
// only taken apart so that it's filed, set in italics and found by shorthand as any other is.
import ../parse/cursor { Cursor }
import ../parse/full { take_short_name }
import ../parse/history { history_end }
import ../parse/names
import ../parse/span { Span }
import ../rules/source { Kind, Source }

// `pin` is where the pinpoint is among the words, and `report` any volume and first page that the
// page has already read in them.
pub fn marked_source(words: Str, pin: Span?, kind: Kind, report: Str = "") -> Source {
  lead = words[..pin?.from else tail_start(words)]
  head = if pin is none { lead } else { without_joint(lead) }
  joint: Text? = if pin is none { none } else { lead[head.size..] }
  tail = words[pin?.to else lead.size..]
  ending = tail[..history_start(tail)]

  var source = Source { kind, ending, history: tail[ending.size..] }
  read_at = if report.is_blank() { none } else { head.find_bytes(report) }
  has_report = read_at is not none or kind is :case | :article
  named = if has_report { take_report(edit source, head, read_at else 0) } else { head }
  source.title = named
  if kind is :book | :article | :other
      and names.work(named) is some(work)
      and work.author.has(' ')
      and named == "{work.author}, {work.title}" {
    (source.author, source.title) = (work.author, work.title)
  }

  source.marked = :words(head[named.size..], joint)

  // The house's form for a case needs a name.
  if kind == :case and not source.volume.is_empty() {
    source.short_name = names.party_to_cite(named)
  }

  if source.takes_name() { take_short_name(edit source, tail) }
  source
}

// Drops the space, comma or "at" that leads to a pinpoint.
fn without_joint(lead: Str) -> Str {
  words = lead.trim_end()
  (words.strip_suffix(" at") else if words == "at" { "" } else { words }).trim_end_chars(
    ascii_set(", ")
  )
}

// Where the date begins, or whatever else may follow a pinpoint.
fn tail_start(words: Str) -> Int {
  end = history_start(words)
  for at, byte in words[..end].bytes {
    if byte != ' ' and byte != ',' { continue }
    var cursor = Cursor { rest: words[at..] }
    if cursor.date() is not none or not cursor.additions().is_empty() { return at }
  }

  end
}

fn history_start(text: Str) -> Int {
  for at, byte in text.bytes {
    if byte == ' ' and history_end(text, 0, at + 1) is not none {
      return text[..at].trim_end_chars(ascii_set(",;")).size
    }
  }

  text.size
}

// Gives the source the first volume and page in `head` from this byte on, and returns the words
// before those.
fn take_report(edit source: Source, head: Str, from: Int) -> Str {
  for at in from..head.size {
    if at > 0 and head[at - 1] != ' ' { continue }
    var cursor = Cursor { rest: head[at..] }
    volume = cursor.volume() else continue
    if not cursor.skip(" ") { continue }
    source.start = cursor.number() else continue
    source.volume = volume
    return head[..at].trim_end_chars(ascii_set(", "))
  }

  head
}
