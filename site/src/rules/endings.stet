// The parts of a source's ending, which is all that follows its pinpoint. Of the ending
//
//   (1990) (No. 5), https://a.org [https://perma.cc/A-1] [hereinafter Spies], www.b.org
//
// `date` has             (1990) (No. 5                             to compare two works by,
// `before_brackets` has  (1990) (No. 5), https://a.org             to add something after,
// and `bare` leaves      (1990) (No. 5), https://a.org, www.b.org  to compare two rows by.
import ./addresses { before_scheme, cut_address }
import ./source { Source }

// The ending as far as any link or "hereinafter". What comes after those is cut off too.
pub fn before_brackets(source: Source) -> Str { source.ending.cut_text(" [").0.trim_suffix(",") }

// The parentheses that begin the ending, without the one that closes the last.
pub fn date(source: Source) -> Str {
  cut_address(before_brackets(source)).0.cut_text("), ").0.trim_suffix(")")
}

// A source with no archive link, "hereinafter" or later history, and with all of its other words.
pub fn bare(source: Source) -> Source {
  var ending = without_hereinafter(source.ending)
  for link in source.links().words() {
    ending = ending.replace(", {link}", "").replace(" {link}", "")
  }

  Source { ..source, ending, history: "" }
}

// Whether the ending says anything of the work. Unlike in `bare`, a "hereinafter" counts, and so
// does a comma before a link.
pub fn has_more_than_links(source: Source) -> Bool {
  not source.ending.is_empty() and source.ending != source.links()
}

pub fn without_hereinafter(text: Str) -> Text {
  (before, some(rest)) = text.cut_text(" [hereinafter ") else return text
  before + (rest.cut(']').1 else "")
}

// The date of a code, such as " (2018)".
pub fn edition(source: Source) -> Text? {
  if source.is_legislation() and source.has_date() { "{date(source)})" } else { none }
}

// A filing's parenthesis such as " (No. 16-402)", with its space.
pub fn docket(filing: Source) -> Str? {
  rest = filing.ending[try docket_start(filing)..]
  rest[..(try rest.bytes.find(')')) + 1]
}

pub fn before_docket(filing: Source) -> Str {
  filing.ending[..docket_start(filing) else filing.ending.size]
}

fn docket_start(filing: Source) -> Int? {
  filing.ending.find_bytes(" (No. ") else filing.ending.find_bytes(" (Nos. ")
}

// A docket goes after the first parenthesis, or else before any address or bracket. There it
// follows a comma that `before_brackets` would leave out.
pub fn add_docket(edit filing: Source, number: Str) {
  dated = before_scheme(cut_address(filing.ending.cut_text(" [").0).0, ", ")
  at = (dated.bytes.find(')') else dated.size - 1) + 1
  filing.ending = "{filing.ending[..at]}{number}{filing.ending[at..]}"
}

// The address goes before any bracket, with the words that lead up to it in the `other` wording.
pub fn add_address(edit source: Source, address: Str, other: Source) {
  given = cut_address(other.title + bare(other).ending).1
  added = if given.contains(address) { Text(given) } else { ", {address}" }
  at = before_brackets(source).size
  source.ending = "{source.ending[..at]}{added}{source.ending[at..]}"
}
