// Keeps one entry for each source, however many times and ways a chapter cites it in full.
import ./addresses { cut_address }
import ./endings {
  add_address, add_docket, before_docket, date, docket, edition, has_more_than_links,
  without_hereinafter,
}
import ./likeness { could_be_one_name }
import ./reading { ids_where }
import ./source { Cite, Source, SourceId, unit_of }
import ./text { spelling_key }

// Whether every source is still there under its id, and is still the same authority, however it's
// now worded. So a reference that's left alone means what it did.
pub spec fn keeps_sources(was: [Source], now: [Source]) -> Bool {
  now.size >= was.size and every id, source in was { is_still(source, now[id]) }
}

spec fn is_still(was: Source, now: Source) -> Bool {
  is_one_authority(was, now)
    and now.merged == was.merged
    and (not was.is_filing() or docket(was) is none or docket(now) == docket(was))
    and (edition(was) is none or edition(now) == edition(was))
    and (was.address() is none or now.address() == was.address())
}

pub spec fn is_one_authority(a: Source, b: Source) -> Bool {
  a.start == b.start
    and a.is_legislation() == b.is_legislation()
    and a.is_filing() == b.is_filing()
    and if a.is_filing() {
      a.title.lower_ascii() == b.title.lower_ascii() and is_one_work(bare_case(a), bare_case(b))
    } else {
      is_one_work(a, b)
    }
}

// A work with a volume is known by that, a code by its name, and any other by who wrote what when.
spec fn is_one_work(a: Source, b: Source) -> Bool {
  if a.volume.is_empty() != b.volume.is_empty() { return false }
  if not a.volume.is_empty() { return spelling_key(a.volume) == spelling_key(b.volume) }
  title_key(a) == title_key(b)
    and (a.is_legislation()
      or (spelling_key(a.author) == spelling_key(b.author)
        and (own_title(a) + date(a)).lower_ascii() == (own_title(b) + date(b)).lower_ascii()))
}

spec fn title_key(source: Source) -> [u8] {
  if source.is_legislation() {
    spelling_key(source.title)
  } else {
    own_title(source).cut('(').0.trim_end().lower_ascii()
  }
}

// The sources that a citation could be of. If it's typed into a chapter that has been worked on,
// `in_print` has those that are still cited, and it takes nothing from one that has been removed.
// One that has been merged wasn't removed.
fn fitting(sources: [Source], source: Source, in_print: read Set<SourceId>?) -> List<SourceId> {
  claim every id in result { id < sources.size and is_same(sources[id], source) }

  all = ids_where(sources, other => is_same(other, source))
  cited = all.filter(id => sources[id].merged is not none or (in_print?.has(id) else true))
  if cited.is_empty() { all.filter(id => not leaves_out(source, sources[id])) } else { cited }
}

// Of those, the ones that fit best. As in shorthand, a source's own short name comes before a
// party's.
pub fn best_fitting(
  sources: [Source],
  source: Source,
  in_print: read Set<SourceId>?,
) -> List<SourceId> {
  claim every id in result { id < sources.size and is_one_authority(sources[id], source) }

  // A citation that gives its edition is never taken for another.
  claim every id in result {
    if edition(source) is some(given) and edition(sources[id]) is some(own) { own == given }
  }

  // Nor is one that gives its address.
  claim every id in result {
    if source.address() is some(given) and sources[id].address() is some(own) { own == given }
  }

  found = fitting(sources, source, in_print)
  if found.size <= 1 { return found }
  if found.first_where(id => sources[id] == source) is some(id) { return [id] }
  if found.first_where(id => says_as_much(sources[id], source)) is some(id) { return [id] }
  if source.title.is_empty() or source.is_filing() { return found }
  named = found.filter(id => sources[id].is_called(source.title))
  if named.is_empty() { found } else { named }
}

fn says_as_much(a: Source, b: Source) -> Bool {
  a.heading() == b.heading()
    and a.filed_in == b.filed_in
    and not leaves_out(a, b)
    and not leaves_out(b, a)
}

fn leaves_out(source: Source, entry: Source) -> Bool {
  (source.title.is_empty() and not entry.title.is_empty())
    or (edition(source) is none and edition(entry) is not none)
    or (entry.is_filing() and docket(source) is none and docket(entry) is not none)
    or (source.address() is none and entry.address() is not none)
}

// Those of these citations that only one source will fit once they've all been entered, in any
// order. If the others were entered, they'd be taken for whichever came first.
pub fn unmistakable(
  cited: [Source],
  take sources: List<Source>,
  take in_print: Set<SourceId>,
) -> List<Source> {
  has_addresses = (cited + sources).any(source => source.address() is not none)
  fullest_first = cited.filter(it => could_fit_several(it, has_addresses)).sorted_by(source => {
    (
      edition(source) is none and docket(source) is none,
      source.address() is none,
      -source.heading().size - source.filed_in.size,
    )
  })

  for source in fullest_first {
    for id in enter(edit sources, source, in_print) { in_print.add(id) }
  }

  cited.filter(
    it => not could_fit_several(it, has_addresses) or fitting(sources, it, in_print).size <= 1
  )
}

// Only their addresses can tell apart two books or reports with the same author, title and date.
fn could_fit_several(source: Source, has_addresses: Bool) -> Bool {
  has_addresses or not source.volume.is_empty() or source.is_legislation() or source.is_filing()
}

// Returns the id of this source, adding it if it's new. If several fit it equally, it returns them
// all for the editor to choose from, and changes none.
pub fn enter(
  edit sources: List<Source>,
  source: Source,
  in_print: read Set<SourceId>? = none,
) -> List<SourceId> {
  claim result.size > 0
    and every id in result { id < sources.size and is_one_authority(sources[id], source) }

  claim keeps_sources(old sources, sources)
  claim every id, other in old sources { result == [id] or sources[id] == other }
  claim if best_fitting(old sources, source, in_print) returns found and found.size > 0 {
    result == found
  }

  found = best_fitting(sources, source, in_print)
  if found.is_empty() {
    sources.push(source)
    return [sources.size - 1]
  }

  if found.size == 1 { absorb(edit sources[found[0]], source) }
  found
}

// Adds what another citation of this source has. The first wording is kept, unless the later one
// has parts that it lacks.
pub fn absorb(edit entry: Source, source: Source) {
  claim is_still(old entry, entry)

  if not is_same(entry, source) { return }
  history = both_histories(entry.history, source.history)
  gains_link = entry.links().is_empty() and not source.links().is_empty()
  is_fuller =
    fullness(source) > fullness(entry) or (gains_link and fullness(source) == fullness(entry))
  if is_fuller and not outranks(entry, source) {
    reword(edit entry, source)
  } else {
    adopt(edit entry, completed(copy entry, source))
  }

  entry.history = history
}

// Words that the editor has marked outrank whatever the page reads by itself.
fn outranks(entry: Source, source: Source) -> Bool {
  entry.marked is not none and source.marked is none
}

// Adds the later history and the archive links of a source that the editor has merged into this
// one.
pub fn take_over(edit entry: Source, other: Source) {
  claim is_still(old entry, entry)

  var wording = copy entry
  wording.history = both_histories(entry.history, without_hereinafter(other.history))
  for link in other.links().words() {
    if not wording.links().contains(link) { wording.ending.add(" {link}") }
  }

  adopt(edit entry, wording)
}

fn both_histories(first: Str, second: Str) -> Text {
  if spelling_key(first).contains(spelling_key(second)) { return first }
  if spelling_key(second).contains(spelling_key(first)) { second } else { first + second }
}

// Like `enter`, for a citation that the editor has typed. Her wording replaces the old, unless it
// leaves parts out.
pub fn enter_typed(
  edit sources: List<Source>,
  source: Source,
  in_print: read Set<SourceId>? = none,
) -> List<SourceId> {
  claim every id in result { id < sources.size and is_one_authority(sources[id], source) }
  claim keeps_sources(old sources, sources)
  claim every id, other in old sources { result == [id] or sources[id] == other }

  found = enter(edit sources, source, in_print)
  [id] = found else return found
  if outranks(sources[id], source) { return found }
  if fullness(source) == fullness(sources[id]) and not is_short_form(source, sources[id]) {
    reword(edit sources[id], source)
  }

  found
}

// Gives the source with this id the name that the editor has typed over its own, if she has left
// where it's printed alone. A name that's already another source's is a citation of that one.
// It replaces any words that she had marked, or she could never mend those.
pub fn rename(edit sources: List<Source>, id: SourceId, typed: Source) {
  claim keeps_sources(old sources, sources) and sources.size == old sources.size

  is_marked = sources[id].marked is some(:words(_, _)) and not is_short_form(typed, sources[id])
  fits = ids_where(sources, other => is_same(other, typed))
  if typed.volume.is_empty() or fits.any(fit => fit != id or not is_marked) { return }
  if is_marked or fullness(typed) >= fullness(sources[id]) { reword(edit sources[id], typed) }
}

// The author's name for a source outlasts its wording, if that still fits.
fn reword(edit entry: Source, source: Source) {
  given_name = if goes_by(source, entry.given_name) { copy entry.given_name } else { "" }
  adopt(edit entry, completed(Source { ..source, given_name }, entry))
}

// Other references may point to `entry`, so it never takes a wording that's of something else. What
// the editor has said of it stays.
fn adopt(edit entry: Source, take wording: Source) {
  claim is_still(old entry, entry)

  loses_docket = entry.is_filing() and docket(entry) is not none and docket(wording) is none
  loses_edition = edition(entry) is not none and edition(wording) is none
  loses_address = entry.address() is not none and wording.address() is none
  if is_in_one_place(entry, wording)
      and not loses_docket
      and not loses_edition
      and not loses_address {
    entry = Source {
      ..wording,
      editor_name: entry.editor_name,
      filed_as: entry.filed_as,
      merged: entry.merged,
    }
  }
}

// A wording of a source, with the docket, edition, address, history and links that only another
// wording has.
fn completed(take wording: Source, other: Source) -> Source {
  if edition(wording) is none and edition(other) is some(year) {
    wording.ending = "{year}{wording.ending}"
  }

  if wording.is_filing() and docket(wording) is none and docket(other) is some(number) {
    add_docket(edit wording, number)
  }

  if wording.address() is none and other.address() is some(address) {
    add_address(edit wording, address, other)
    if wording.kind == :book and wording.marked is none { wording.kind = :other }
  }

  if wording.history.is_empty() { wording.history = other.history }
  if wording.links().is_empty() { wording.ending.add(other.links()) }
  wording
}

// Whether a citation such as "Iqbal, 556 U.S. 662" is shorthand for `entry`, though it's complete
// enough to be read as a source.
pub fn is_short_form(source: Source, entry: Source) -> Bool {
  if source.volume.is_empty() or not source.ending.is_empty() { return false }
  source.title != entry.title and not source.title.contains(" v. ") and goes_by(entry, source.title)
}

// Only the first name counts, and the editor's isn't the author's.
pub fn give_name(edit source: Source, name: Str) {
  claim is_still(old source, source)

  if source.given_name.is_empty() and source.takes_name() and name != source.editor_name {
    source.given_name = name
  }
}

// A case that was cited with no name goes by any.
fn goes_by(source: Source, name: Str) -> Bool {
  source.is_called(name) or source.answers_to(name) or source.title.is_empty()
}

// Several cases or notices may begin on one page, so their names have to agree too.
pub fn is_same(a: Source, b: Source) -> Bool {
  claim if result { is_one_authority(a, b) }

  is_in_one_place(a, b) and (a.volume.is_empty() or names_agree(a, b))
}

fn names_agree(a: Source, b: Source) -> Bool {
  if a.is_filing() { return could_be_one_name(a.filed_in, b.filed_in) }
  if a.is_act() != b.is_act() { return false }
  a.is_called(b.title) or b.is_called(a.title) or could_be_one_name(a.heading(), b.heading())
}

// A book's date is compared, since its editions have different pages. So is a code's, if it has
// one. An address is compared to the letter, since capitals count there.
fn is_in_one_place(a: Source, b: Source) -> Bool {
  claim if result { is_one_authority(a, b) }

  if a.start != b.start or a.is_legislation() != b.is_legislation() { return false }
  if edition(a) is some(year) and edition(b) is some(other) and year != other { return false }
  if a.is_filing() != b.is_filing() { return false }
  is_alike = if a.is_filing() { is_same_filing(a, b) } else { is_same_work(a, b) }
  is_alike and (a.address() == b.address() or a.address() is none or b.address() is none)
}

fn is_same_work(a: Source, b: Source) -> Bool {
  if a.volume.is_empty() != b.volume.is_empty() { return false }
  if not a.volume.is_empty() { return spelling_key(a.volume) == spelling_key(b.volume) }
  if a.is_legislation() { return spelling_key(a.title) == spelling_key(b.title) }

  // A parenthesis after the title is in the ending, unless the pinpoint was written after it.
  (first, second) = (own_title(a), own_title(b))
  first.cut('(').0.trim_end().equals_no_case_ascii(second.cut('(').0.trim_end())
    and spelling_key(a.author) == spelling_key(b.author)
    and (first + date(a)).equals_no_case_ascii(second + date(b))
}

// With no date or pinpoint to end a title, its address was read as part of it.
fn own_title(source: Source) -> Str { cut_address(source.title).0 }

// Cases that were decided together share a report, but not a docket.
fn is_same_filing(a: Source, b: Source) -> Bool {
  a.title.equals_no_case_ascii(b.title)
    and is_same_work(bare_case(a), bare_case(b))
    and (docket(a) == docket(b) or docket(a) is none or docket(b) is none)
}

// The case that a filing is from, as far as its docket.
fn bare_case(filing: Source) -> Source {
  Source { ..case_of(filing), ending: before_docket(filing) }
}

// The case that a filing is from.
pub fn case_of(filing: Source) -> Source {
  Source { ..filing, kind: :case, title: filing.filed_in, filed_in: "" }
}

fn fullness(source: Source) -> Int {
  parts = [
    not source.author.is_empty(),
    not source.title.is_empty(),
    has_more_than_links(source),
    source.has_hereinafter(),
  ]
  parts.count(is_there => is_there)
}

// Each section is an authority of its own, so "§ 2703(d)" is a place in "§ 2703". So is each rule,
// and a list of either is one authority.
pub fn section_of(pin: Str) -> Str {
  sections = pin.cut_text(", at ").0.cut_text(" n").0.trim_suffix(" &")
  lists_rules = sections.split_text(", ").count(part => part.get(0) is some('0'..='9')) > 1
  if pin.starts_with("§§") or (lists_rules and pin[0].is_digit()) {
    sections
  } else {
    sections.cut_in(ascii_set("([,")).0
  }
}

// Whether `cite` is to what was `meant`, or to the section of that code which its pinpoint names.
pub spec fn is_place_in(cite: Cite, meant: Cite, sources: [Source]) -> Bool {
  (some(source), some(code)) =
    (sources.get(cite.source), sources.get(meant.source)) else return false
  pin = code.own_pin(meant.pin)
  if not code.has_sections() {
    return cite.source == meant.source and cite.pin == pin and cite.opinion == meant.opinion
  }

  cite.pin.ends_with(pin)
    and cite.opinion == meant.opinion
    and if names_section(code, pin) {
      source.volume.is_empty()
        and not source.is_filing()
        and title_key(source) == title_key(code)
        and source.start == section_of(pin)
    } else {
      cite.source == meant.source
    }
}

// "Id. § 2701" after a citation of § 2703 means another section of the same code, and "id. § 5"
// after an amendment means a section of that amendment. "Id. cl. 3" stays in the section of the
// pinpoint `before` it. After a rule, "id. at 704" means another rule.
// There's more than one result if the chapter has several editions that it could mean.
pub fn in_own_section(
  edit sources: List<Source>,
  meant: Cite,
  before: Str,
  in_print: read Set<SourceId>?,
) -> List<Cite> {
  claim keeps_sources(old sources, sources)
  claim result.size > 0 and every cite in result { is_place_in(cite, meant, sources) }

  source = copy sources[meant.source]
  pin = source.own_pin(meant.pin)
  if other_section(source, pin) is some(section) {
    return enter(edit sources, section, in_print).map(id => Cite { ..meant, source: id, pin })
  }

  [Cite { ..meant, pin: whole_pin(source, pin, before) }]
}

// The section of this code that a pinpoint names, in the same edition, unless that's this one.
pub fn other_section(code: Source, pin: Str) -> Source? {
  if not code.has_sections() or not names_section(code, pin) { return none }
  start = section_of(pin)
  if start == code.start { return none }
  Source { kind: code.kind, title: code.title, start, ending: edition(code) else "" }
}

// A pinpoint with the section that it's in, if the source is one.
fn whole_pin(source: Source, pin: Str, before: Str) -> Text {
  if not source.has_sections() or names_section(source, pin) { return pin }
  if pin.is_empty() { return source.start }
  unit = unit_of(pin) else return if source.is_rule() { "{source.start}, at {pin}" } else { pin }
  is_within = unit != "§" and names_section(source, before)
  outer = before.cut_text(", {unit}").0.cut_text(", at ").0
  "{if is_within { outer } else { source.start[..] }}, {pin}"
}

// Whether a pinpoint begins with a whole section of this code, a whole part of this
// constitution, or a rule of this set.
pub fn names_section(source: Source, pin: Str) -> Bool {
  if source.is_rule() { return pin.get(0) is some('0'..='9') }
  if source.start.starts_with("§") { return pin.starts_with("§") and not pin.starts_with("§ (") }
  ["amend.", "art.", source.start.cut(' ').0].any(unit => pin.starts_with(unit))
}
