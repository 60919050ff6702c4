// House rules, and the form that each reference takes under them. The rules only propose. A
// proposal is used if a reader would follow it to the right place, and a full citation always is.
// A form that the editor has kept is proposed before any of theirs, and is held to the same test.
import ./reading { Entry, Form, Shape, antecedents, follow }
import ./source { Cite, Source, SourceId, majority }

pub table IdWord | capital: Str | lower: Str {
  id             | "Id."        | "id."
  ibid           | "Ibid."      | "ibid."
}

pub table IdUse | label: Str {
  freely        | "Wherever it's clear"
  three_running | "Up to three running"
  not_at_all    | "Never"
}

pub table CaseForm | label: Str {
  reporter         | "Katz, 389 U.S. at 351"
  supra            | "Katz, supra note 7, at 351"
}

pub data HouseRules {
  id_word: IdWord = :id,
  id_use: IdUse = :freely,
  // Whether an id. may send the reader back to an earlier page.
  id_crosses_pages: Bool = true,
  case_form: CaseForm = :reporter,
  // Whether a case is given in full again once five notes have gone by without it.
  five_note_rule: Bool = true,
}

// Why a reference has the form that it has.
pub type Reason =
  | first_appearance
  | follows_itself
  | cited_before
  | five_note_rule
  | has_no_short_form
  | would_be_ambiguous
  | kept

// `implied` is the opinion that a reader would take the form for, with no parenthesis after it.
pub data Choice { form: Form, reason: Reason, implied: Text = majority }

// Whether the place that a form sends the reader to has this source, and for an id., nothing else.
pub spec fn points_back(form: Form, source: SourceId, note: Int, earlier: [Entry]) -> Bool {
  match form {
    :id(_) => {
      (any other in earlier { note - 1 <= other.note <= note }) and every other in earlier {
        is_own_note = other.note == note
        is_note_before = other.note == note - 1 and earlier.all(it => it.note != note)
        if is_own_note or is_note_before { other.cites(source) }
      }
    }
    :supra(_, some(target), _) => any other in earlier {
      other.note == target and other.cites(source)
    }
    else => true
  }
}

// Whether a reader would follow this shape of a citation to its source and pinpoint. This leaves
// out shorthand for legislation, and a supra or a volume with no name.
spec fn is_clear(shape: Shape, cite: Cite, note: Int, earlier: [Entry], sources: [Source]) -> Bool {
  first = earlier.first_where(it => it.cites(cite.source)) else return shape == :full
  if shape == :full { return true }
  source = sources.get(cite.source) else return false
  if source.is_legislation() or source.is_act() { return false }
  if shape == :id {
    return earlier.last()?.cite is some(last)
      and antecedents(note, earlier).last()?.cite == last
      and antecedents(note, earlier).all(it => it.cites(cite.source))
      and (last.pin == cite.pin or not cite.pin.is_empty())
  }

  form: Form = if shape == :supra {
    :supra(source.name(), if first.note == note { none } else { first.note }, cite.pin)
  } else {
    :reporter(source.name(), source.volume, cite.pin)
  }

  not source.name().is_empty()
    and (shape == :supra or not source.volume.is_empty())
    and follow(form, note, earlier, sources) == cite.in_opinion(majority)
}

// Whether a kept form is used if it's clear.
pub spec fn honors(choice: Choice, entry: Entry, earlier: [Entry], sources: [Source]) -> Bool {
  if entry.kept is some(shape) and entry.cite is some(cite) {
    choice.form.shape() == shape or not is_clear(shape, cite, entry.note, earlier, sources)
  }
}

// The form of each entry. One that has no cite gets none.
pub fn choose_forms(entries: [Entry], sources: [Source], rules: HouseRules) -> List<Choice?> {
  claim result.size == entries.size
  claim every i, entry in entries { (result[i] is none) == (entry.cite is none) }

  // A reader who follows each form, after the references before it, reaches what was meant.
  claim every i, entry in entries {
    if result[i] is some(choice) and entry.cite is some(cite) {
      follow(choice.form, entry.note, entries[..i], sources) == cite.in_opinion(choice.implied)
    }
  }

  // A source's first appearance is in full.
  claim every i, entry in entries {
    if entry.cite is some(cite) and entries[..i].all(other => other.cite?.source != cite.source) {
      result[i]?.form == Form.full(cite)
    }
  }

  // No id. is ever written after a note that cites something else too, or is in doubt. And a supra
  // never sends the reader to a note that doesn't cite the source, or to a later one.
  claim every i, entry in entries {
    if result[i] is some(choice) and entry.cite is some(cite) {
      points_back(choice.form, cite.source, entry.note, entries[..i])
    }
  }

  // A rule is never given a page, since it's in full or a bare id.
  claim every i, entry in entries {
    if result[i] is some(choice)
        and entry.cite is some(cite)
        and sources.get(cite.source)?.is_rule() == true {
      choice.form is :full(_) | :id("")
    }
  }

  // A kept form outranks the house rules, whatever they are.
  claim every i, entry in entries {
    if result[i] is some(choice) { honors(choice, entry, entries[..i], sources) }
  }

  // No sentence is made to begin "In id.", unless the editor has kept that.
  claim every i, entry in entries {
    if entry.follows_in and result[i]?.form is some(:id(_)) { entry.kept == :id }
  }

  var choices = List<Choice?>(), ids_running = 0
  for i, entry in entries {
    choice = choose_form(entry, entries[..i], ids_running, sources, rules)
    ids_running = if choice?.form is some(:id(_)) { ids_running + 1 } else { 0 }
    choices.push(choice)
  }

  choices
}

fn choose_form(
  entry: Entry,
  earlier: [Entry],
  ids_running: Int,
  sources: [Source],
  rules: HouseRules,
) -> Choice? {
  claim (result is none) == (entry.cite is none)
  claim if result is some(choice) and entry.cite is some(cite) {
    follow(choice.form, entry.note, earlier, sources) == cite.in_opinion(choice.implied)
  }

  claim if entry.cite is some(cite) and not earlier.any(other => other.cites(cite.source)) {
    result?.form == Form.full(cite)
  }

  claim if result is some(choice) and entry.cite is some(cite) {
    points_back(choice.form, cite.source, entry.note, earlier)
  }

  claim if result is some(choice)
      and entry.cite is some(cite)
      and sources.get(cite.source)?.is_rule() == true {
    choice.form is :full(_) | :id("")
  }

  claim if result is some(choice) { honors(choice, entry, earlier, sources) }
  claim if entry.follows_in and result?.form is some(:id(_)) { entry.kept == :id }

  cite = try entry.cite
  first = earlier.first_where(other => other.cites(cite.source))
    else return in_full(cite, :first_appearance)

  source = sources[cite.source]
  first_note: Int? = if first.note == entry.note { none } else { first.note }
  if entry.kept is some(shape)
      and in_shape(shape, cite, entry.note, first_note, earlier, sources) is some(choice) {
    return Choice { ..choice, reason: :kept }
  }

  if allows_id(entry, earlier, ids_running, rules)
      and as_id(cite, entry.note, earlier, sources) is some(choice) {
    return choice
  }

  if source.name().is_empty() or is_hard_to_shorten(source, cite.pin) {
    return in_full(cite, :has_no_short_form)
  }

  if source.kind == :case and rules.five_note_rule and is_far(entry.note, cite.source, earlier) {
    return in_full(cite, :five_note_rule)
  }

  in_shape(short_shape(source, rules), cite, entry.note, first_note, earlier, sources)
    else in_full(cite, :would_be_ambiguous)
}

// A source that has been cited before, in this shape, if that would lead a reader to it.
fn in_shape(
  shape: Shape,
  cite: Cite,
  note: Int,
  first_note: Int?,
  earlier: [Entry],
  sources: [Source],
) -> Choice? {
  source = sources[cite.source]
  short: Form = match shape {
    :full => return in_full(cite, :cited_before)
    :id => return as_id(cite, note, earlier, sources)
    :supra => :supra(source.name(), first_note, cite.pin)
    :reporter => :reporter(source.name(), source.volume, cite.pin)
  }

  if not can_word(shape, source, cite.pin) { return none }
  if follow(short, note, earlier, sources) != cite.in_opinion(majority) { return none }
  Choice { form: short, reason: :cited_before }
}

fn can_word(shape: Shape, source: Source, pin: Str) -> Bool {
  if is_hard_to_shorten(source, pin) { return false }
  if shape == :reporter { return not source.volume.is_empty() }

  // With no name and no pinpoint, a supra would point to a note and not to a source.
  not source.name().is_empty() or (source.takes_name() and not pin.is_empty())
}

fn as_id(cite: Cite, note: Int, earlier: [Entry], sources: [Source]) -> Choice? {
  is_bare = earlier.last()?.cite?.pin == cite.pin
  if not is_bare and is_hard_to_shorten(sources[cite.source], cite.pin) { return none }
  id = Form.id(if is_bare { "" } else { cite.pin })
  reached = try follow(id, note, earlier, sources)
  if not reached.has_place_of(cite) { return none }
  Choice { form: id, reason: :follows_itself, implied: reached.opinion }
}

// In shorthand, a rule's number would read as a page, and "tit. VII" as another code's title.
fn is_hard_to_shorten(source: Source, pin: Str) -> Bool {
  source.is_rule() or (source.is_act() and pin.starts_with("tit. "))
}

fn in_full(cite: Cite, reason: Reason) -> Choice { Choice { form: :full(cite), reason } }

fn allows_id(entry: Entry, earlier: [Entry], ids_running: Int, rules: HouseRules) -> Bool {
  if entry.follows_in { return false }
  if not rules.id_crosses_pages and earlier.last()?.page != entry.page { return false }

  match rules.id_use {
    :freely => true
    :three_running => ids_running < 3
    :not_at_all => false
  }
}

fn is_far(note: Int, source: SourceId, earlier: [Entry]) -> Bool {
  not earlier.any(other => other.note >= note - 5 and other.cites(source))
}

fn short_shape(source: Source, rules: HouseRules) -> Shape {
  if source.has_report() and rules.case_form == :reporter { :reporter } else { :supra }
}
