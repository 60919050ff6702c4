// An authority that a chapter cites, and the names that it goes by.
import ./addresses { addresses_in, links_in, replace_address }
import ./text { spelling_key, without_marks }

// The kinds are in the order that a table of authorities lists them.
pub table Kind | label: Str     | heading: Str {
  case         | "Case"         | "Cases"
  constitution | "Constitution" | "Constitutional provisions"
  statute      | "Statute"      | "Statutes and rules"
  book         | "Book"         | "Books"
  article      | "Article"      | "Articles"
  other        | "Other"        | "Other authorities"
}

pub fn Kind.is_legislation(self) -> Bool { self is :statute | :constitution }

// A part that a source doesn't have is empty.
pub data Source {
  kind: Kind,
  // Who wrote it, or the name of an act.
  author: Text = "",
  // "Katz v. United States", "Privacy and Freedom", or a code such as "18 U.S.C.".
  title: Text = "",
  // What parts it from a volume. A title in quotation marks may have its own comma inside them.
  after_title: Text = ", ",
  // The case that a brief or a transcript is from. The next three parts are then that case's.
  filed_in: Text = "",
  // "389 U.S." or "4 Harv. L. Rev.".
  volume: Text = "",
  // The first page in that volume, a code's section, such as "§ 2703", or a rule's number.
  start: Text = "",
  // What follows the pinpoint, such as " (1967)".
  ending: Text = "",
  // What later became of a case, such as ", cert. denied, 500 U.S. 901 (1991)". It follows the
  // ending.
  history: Text = "",
  // The name that a "hereinafter" gives it, or else the one that we'd choose, such as "Katz".
  short_name: Text = "",
  // The name that the author first gave it in shorthand.
  given_name: Text = "",
  // The name that the editor gave it, and the kind that she filed it under.
  editor_name: Text = "",
  filed_as: Kind? = none,
  marked: Marking? = none,
  merged: Merged? = none,
}

// A source that the editor has marked prints as her words: its heading, `report`, the pinpoint
// after its `joint`, and the ending. With no joint, the pinpoint goes at the end. Legislation that
// she has corrected keeps its own form, with her words `around` it.
pub type Marking = words(report: Text, joint: Text?) | around(before: Text, after: Text)

pub fn Source.words_around(self) -> (Text, Text) {
  if @marked is some(:around(before, after)) { (before, after) } else { ("", "") }
}

// The source that the editor has made this one part of, and whether its pinpoints carry over.
pub data Merged { into: SourceId, keeps_pins: Bool }

// A source's position in its chapter's list of sources, which only ever grows.
pub type SourceId = Size

// The Court's own opinion.
pub const majority = "majority opinion"

// What a reference means: a source, and a place in it such as "351" or "§ 2703(d)". The pinpoint
// is empty if the whole source is meant. `opinion` is in the words of the parenthesis that names
// it, and only counts if the source is a case.
pub data Cite { source: SourceId, pin: Text = "", opinion: Text = majority }

pub fn Cite.has_place_of(self, other: Cite) -> Bool {
  @source == other.source and @pin == other.pin
}

pub fn Cite.in_opinion(self, named: Text?) -> Cite { Cite { ..self, opinion: named else @opinion } }

// A pinpoint is to pages, unless it begins with one of these.
pub const units: List<Text> = ["§§", "§", "¶¶", "¶", "amend.", "art.", "cl.", "ch."]

pub fn unit_of(pin: Str) -> Text? { units.first_where(unit => pin.starts_with(unit)) }

pub fn is_division(pin: Str) -> Bool { units.any(unit => pin.starts_with(unit)) }

pub fn Source.is_legislation(self) -> Bool { @kind.is_legislation() }

// Where the table lists it. Its own kind still decides how it's cited.
pub fn Source.filed_kind(self) -> Kind { @filed_as else @kind }

// Legislation is cited in full or as id.
pub fn Source.takes_name(self) -> Bool { not @is_legislation() and not @has_sections() }

pub fn Source.is_filing(self) -> Bool { not @filed_in.is_empty() }

// Whether it's a case with a volume, and so has a case's short form.
pub fn Source.has_report(self) -> Bool { @kind == :case and not @volume.is_empty() }

pub fn Source.has_sections(self) -> Bool {
  @volume.is_empty() and not @start.is_empty() and not @is_filing()
}

// The pinpoint that means all of it.
pub fn Source.whole_pin(self) -> Text {
  if @has_sections() { @start } else { "" }
}

// A set of rules is a code whose sections are bare numbers.
pub fn Source.is_rule(self) -> Bool {
  @is_legislation() and @has_sections() and @start[0].is_digit()
}

// How a pinpoint begins if it can only be to a rule, as in "Id. R. 704".
pub const rule_label = "R. "

// Whether this is a volume of acts or orders, such as "78 Stat." or "1990 N.Y. Laws".
pub fn is_gazette(volume: Str) -> Bool {
  is_yearly =
    volume.cut(' ').0.size == 4 and (volume.ends_with(" Laws") or volume.ends_with(" Acts"))
  is_yearly or volume.ends_with(" Stat.") or volume.ends_with(" Fed. Reg.")
}

// An act's pinpoint is like "§ 706, at 259", and its volume is written between the two. An older
// page may have saved one with a section in its title, which is left as it was.
pub fn Source.is_act(self) -> Bool { is_gazette(@volume) and not @title.contains("§") }

// The volume in "§ 706, 78 Stat. at 259", and the pinpoint without it.
fn volume_in(pin: Str) -> (Text, Text)? {
  (lead, some(page)) = pin.cut_text(" at ") else return none
  (section, some(volume)) = lead.cut_last_text(", ") else return none
  if is_gazette(volume) { (volume, "{section}, at {page}") } else { none }
}

// Whether a pinpoint in shorthand says what it's in: a set of rules, or a volume.
pub fn says_where(pin: Str) -> Bool { pin.starts_with(rule_label) or volume_in(pin) is not none }

pub fn Source.could_have(self, pin: Str) -> Bool {
  claim result or says_where(pin)

  if volume_in(pin) is some((volume, _)) { return spelling_key(volume) == spelling_key(@volume) }
  @is_rule() or not pin.starts_with(rule_label)
}

// A pinpoint in shorthand as this source would have it, with no volume and no label on a rule.
pub fn Source.own_pin(self, pin: Str) -> Text {
  if volume_in(pin) is some((_, bare)) { return bare }
  (label, rest) = pin.cut(' ')
  is_labeled = label is "R." | "§" | "§§" and rest?.get(0) is some('0'..='9')
  if @is_rule() and is_labeled { rest else pin } else { pin }
}

pub fn Source.ends_with_number(self) -> Bool { @title.bytes.last() is some('0'..='9') }

// Whether a parenthesis that ends with a year follows the pinpoint.
pub fn Source.has_date(self) -> Bool {
  @ending.split_text(")").any(part => part.has('(') and part.last_bytes(4).to_int() is not none)
}

// Whether this pinpoint is to a page that comes before the source's first.
pub fn Source.begins_after(self, pin: Str) -> Bool {
  first_page(pin.cut_text(", at ").1 else pin) is some(page)
    and first_page(@start) is some(start)
    and page < start
}

fn first_page(pages: Str) -> Int? {
  pages[..pages.bytes.skip(0, ascii_set("0123456789,"))].replace(",", "").to_int()
}

pub fn Source.heading(self) -> Text {
  if @author.is_empty() { @title } else { "{@author}, {@title}" }
}

pub fn Source.has_hereinafter(self) -> Bool {
  @ending.contains("[hereinafter ") or @history.contains("[hereinafter ")
}

// Its archive links, each after a space.
pub fn Source.links(self) -> Text { links_in(@ending + @history) }

// The web address that tells it from others, if it has no volume. An archive link isn't one.
pub fn Source.address(self) -> Text? {
  if not @volume.is_empty() { return none }
  addresses_in(@title).first() else addresses_in(@ending).first()
}

// It with this address in place of its own.
pub fn Source.at_address(self, typed: Str) -> Source {
  own = @address() else return self
  Source {
    ..self,
    title: replace_address(@title, own, typed),
    ending: replace_address(@ending, own, typed),
    short_name: replace_address(@short_name, own, typed),
  }
}

// What shorthand calls it. With no name, it's only cited in full or as id.
pub fn Source.name(self) -> Str {
  if not @editor_name.is_empty() { return @editor_name }
  if @has_hereinafter() or @given_name.is_empty() { @short_name } else { @given_name }
}

// Whether this is a short name of its own. It keeps the one that it had before the editor's, since
// the author may have meant it by that.
pub fn Source.is_called(self, name: Str) -> Bool {
  @short_name == name or (@editor_name == name and not name.is_empty())
}

// What follows its pinpoint, with the editor's name in any "hereinafter".
pub fn Source.tail(self) -> Text {
  whole = @ending + @history
  if @editor_name.is_empty() { return whole }
  (before, some(rest)) = whole.cut_text("[hereinafter ") else return whole
  "{before}[hereinafter {@editor_name}]{rest.cut(']').1 else ""}"
}

// Whether a writer could mean this source by `name`, as "Warren" means Warren and Brandeis. The
// name has to begin with an author or a party, so that an article about Katz isn't taken for Katz.
pub fn Source.answers_to(self, name: Str) -> Bool {
  wanted = name_words(name)
  first = wanted.first() else return false
  leading = name_words(if @author.is_empty() { @title } else { @author })
  if not leading.has(first) { return false }

  known = leading + name_words(@title)
  wanted.all(word => known.has(word))
}

fn name_words(name: Str) -> List<Text> {
  fillers: List<Text> = ["&", "and", "et", "al"]

  without_marks(name)
    .lower_ascii()
    .replace(",", "")
    .replace(".", "")
    .words()
    .list()
    .map(word => Text(word))
    .filter(word => not fillers.has(word))
}

// What parts a name from the rest of its shorthand.
pub fn comma_after(name: Str) -> Str {
  if name.is_empty() { return "" }
  if [",”", ",\"", ",’", ",'"].any(it => name.ends_with(it)) { " " } else { ", " }
}
