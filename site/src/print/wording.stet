// The words of each form of citation.
import ../parse/flags { flagged }
import ../parse/pointers { Pointer }
import ../parse/shorthand { bare_numbers, text_wordings }
import ../rules/endings { before_brackets }
import ../rules/house { IdWord }
import ../rules/library { case_of, names_section }
import ../rules/reading { Form }
import ../rules/source { Source, comma_after, is_division }

pub data Run { text: Text, is_italic: Bool = false }

pub fn plain(runs: [Run]) -> Text { runs.map(run => run.text).join("") }

fn roman(text: Str) -> Run { Run { text } }
fn italic(text: Str) -> Run { Run { text, is_italic: true } }

pub fn word_form(form: Form, source: Source, id_word: IdWord, starts_sentence: Bool) -> List<Run> {
  // Only a form that the editor has kept may be without a name.
  comma = comma_after(form.name())
  runs: List<Run> = match form {
    :full(cite) => in_full(source, cite.pin)
    :id(pin) => {
      [
        italic(if starts_sentence { id_word.capital } else { id_word.lower }),
        roman(at(with_volume(source, pin))),
      ]
    }
    :supra(name, note, pin) => {
      number = if note is some(number) { " note {number}" } else { "" }
      place = if pin.is_empty() { "" } else { ",{at(with_volume(source, pin))}" }
      [
        Run { text: name, is_italic: source.kind == :case },
        roman(comma),
        italic(if name.is_empty() and starts_sentence { "Supra" } else { "supra" }),
        roman(number + place),
      ]
    }
    :reporter(name, volume, pin) => {
      [
        Run { text: name, is_italic: source.kind == :case },
        roman(comma + short_report(source, volume, pin)),
      ]
    }
  }

  runs.filter(run => not run.text.is_empty())
}

pub fn word_opinion(opinion: Text?) -> List<Run> {
  if opinion is some(words) { [roman(" ({words})")] } else { [] }
}

fn short_report(source: Source, volume: Str, pin: Str) -> Text {
  is_in_act = source.kind != :case and has_act_section(source, pin)
  if is_in_act and pin.contains(", at ") { return with_volume(source, pin) }

  // A database's year isn't a volume, so its cases keep their numbers.
  is_page = pin.get(0) is some('0'..='9') and not volume.ends_with(" WL")
  if is_page { "{volume}{at(pin)}" } else { report(source, pin) }
}

fn at(pin: Str) -> Text {
  if pin.is_empty() { "" } else if is_division(pin) { " {pin}" } else { " at {pin}" }
}

// In shorthand, an act's volume goes between its section and its page.
fn with_volume(source: Source, pin: Str) -> Text {
  if has_act_section(source, pin) { pin.replace(", at ", ", {source.volume} at ") } else { pin }
}

fn has_act_section(source: Source, pin: Str) -> Bool {
  source.is_act() and (pin.starts_with("§") or pin.starts_with("tit. "))
}

pub fn in_full(source: Source, written_pin: Str = "") -> List<Run> {
  if source.marked is some(:words(report, joint)) {
    rest = report + marked_tail(source, joint, written_pin)
    is_headless = source.title.is_empty() and report.is_empty()
    return headed(source, if is_headless { rest.trim_start_chars(ascii_set(", ")) } else { rest })
  }

  if source.marked is some(:around(before, after)) {
    runs =
      [roman(before)] + in_full(Source { ..source, marked: none }, written_pin) + [roman(after)]
    return runs.filter(run => not run.text.is_empty())
  }

  pin = source.own_pin(written_pin)
  if source.has_sections() {
    return [roman("{source.heading()} {section(source, pin)}{source.ending}")]
  }

  if source.is_filing() {
    return [roman("{source.title}{at(pin)}, ")] + in_full(case_of(source))
  }

  place = if source.volume.is_empty() {
    pin_after_title(source, pin)
  } else {
    "{if source.title.is_empty() { "" } else { source.after_title }}{report(source, pin)}"
  }

  headed(source, place + source.tail())
}

fn headed(source: Source, rest: Str) -> List<Run> {
  author = if source.author.is_empty() { "" } else { "{source.author}, " }
  title = Run { text: source.title, is_italic: source.kind is :case | :book | :article }
  [roman(author), title, roman(rest)].filter(run => not run.text.is_empty())
}

// A pinpoint that has no place of its own still comes before any link, "hereinafter" or history.
fn marked_tail(source: Source, joint: Text?, pin: Str) -> Text {
  tail = source.tail()
  if pin.is_empty() { return tail }
  if joint is some(words) { return words + pin + tail }
  dated = before_brackets(source)
  "{dated}{if is_division(pin) { "" } else { "," }}{at(pin)}{tail[dated.size..]}"
}

fn section(source: Source, pin: Str) -> Text {
  if pin.is_empty() { return source.start }
  if names_section(source, pin) { pin } else { "{source.start}, at {pin}" }
}

fn report(source: Source, pin: Str) -> Text {
  (division, page) = pin.cut_text(", at ")
  if has_act_section(source, pin) {
    "{division}, {start_and_pin(source, page else "")}"
  } else {
    start_and_pin(source, pin)
  }
}

fn start_and_pin(source: Source, pin: Str) -> Text {
  lead = if pin.is_empty() { "" } else if pin.starts_with("*") { ", at " } else { ", " }
  "{source.volume} {source.start}{lead}{pin}"
}

// A page follows a title directly, unless it could be taken for part of the title.
fn pin_after_title(source: Source, pin: Str) -> Text {
  if pin.is_empty() { return "" }
  if source.title.ends_with("slip op.") { return " at {pin}" }
  if source.ends_with_number() and source.title.contains(", in ") { return ", {pin}" }
  needs_comma = source.ends_with_number() or source.kind == :case
  if is_division(pin) {
    return if needs_comma { ", {pin}" } else { " {pin}" }
  }

  is_apart = needs_comma or not source.has_date() or pin.get(0) is some('a'..='z')
  if is_apart { ", at {pin}" } else { " {pin}" }
}

// Sends the reader of note `here` to other notes, by supra or infra as they now lie.
pub fn word_notes(numbers: [Int], here: Int, written: Str, is_capitalized: Bool) -> List<Run> {
  to_text = if text_wordings.any(it => written.contains(it)) { text_wordings[0][..] } else { "" }
  var runs = List<Run>()
  for (word, side) in [
    ("supra", numbers.filter(n => n <= here)),
    ("infra", numbers.filter(n => n > here)),
  ] {
    if side.is_empty() { continue }
    if not runs.is_empty() { runs.push(roman(" and ")) }
    is_first = runs.is_empty() and is_capitalized
    runs.push(italic(if is_first { word[..1].upper_ascii() + word[1..] } else { word }))
    noun = if side.size == 1 { "note" } else { "notes" }
    runs.push(roman("{to_text} {noun} {ranges(side.sorted())}"))
  }

  runs
}

// The same for a bare "note 2". It only says supra or infra where its `pointer` is the wrong one.
pub fn word_bare_notes(numbers: [Int], here: Int, written: Str, pointer: Pointer) -> List<Run> {
  if pointer == :signal { return [roman(renumbered(written, numbers))] }
  (own, other) = (
    numbers.filter(n => (n > here) == (pointer == :infra)),
    numbers.filter(n => (n > here) != (pointer == :infra)),
  )

  var runs = List<Run>()
  if not own.is_empty() { runs.push(roman(renumbered(written, own))) }
  if other.is_empty() { return runs }
  if not own.is_empty() { runs.push(roman(" and ")) }
  runs.push(italic(if pointer == :infra { "supra" } else { "infra" }))
  runs + [roman(" {renumbered(written, other)}")]
}

// Puts other numbers in "notes 2 through 4 and 9", and keeps as many of its words as they allow.
fn renumbered(written: Str, numbers: [Int]) -> Text {
  if bare_numbers(written) == numbers.list() { return written }
  sorted = numbers.sorted()
  parts = if [" through ", " to ", "–", "-", "—"].first_where(it => written.contains(it))
      is some(dash) {
    ranges(sorted).split_text(", ").map(part => part.replace("–", dash))
  } else {
    sorted.map(number => "{number}")
  }

  noun = "{written[..1]}ote{if sorted.size == 1 { "" } else { "s" }}"
  if parts.size == 1 { return "{noun} {parts[0]}" }
  joint = [", and ", " and ", " & "].first_where(it => written.contains(it)) else ", "
  last_joint = if parts.size == 2 and joint == ", and " { " and " } else { joint }
  "{noun} {parts[..parts.size - 1].join(", ")}{last_joint}{parts[parts.size - 1]}"
}

// Writes 3, 4, 5 and 9 as "3–5, 9".
pub fn ranges(numbers: [Int]) -> Text {
  var text = ""
  for i, number in numbers {
    continues = i > 0 and numbers[i - 1] == number - 1
    if not continues {
      text.add("{if i > 0 { ", " } else { "" }}{number}")
    } else if numbers.get(i + 1) != number + 1 {
      text.add("–{number}")
    }
  }

  text
}

// What's in doubt keeps the author's words, and is flagged. Left bare, an "Id." would seem to mean
// whatever had been moved above it.
pub fn word_query(written: Str) -> List<Run> { [roman(flagged(written))] }
