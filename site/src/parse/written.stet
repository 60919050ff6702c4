// What a reference's `written` words say. A chapter stores only those words and what they mean, so
// whatever needs the form that the author used reads it back here.
import ../rules/chapter { Origin }
import ../rules/reading { Form, Shape }
import ../rules/source { Source, SourceId }
import ./flags { unflagged }
import ./scan { scan }

// The shorthand that the words open with, if it can be followed. What's in a query's flag can't,
// since nothing says what it followed when it was written.
pub fn form_of(written: Str, sources: [Source]) -> Form? {
  found = try scan(written, sources).first()
  if found.from == 0 and found.mention is :short(form) { form } else { none }
}

// The pinpoint of an id. in an older save. Unlike `form_of`, this lets other words come first,
// since the page that saved it may have begun the reference elsewhere.
pub fn older_id_pin(written: Str) -> Text? {
  if scan(written, []).first()?.mention is some(:short(:id(pin))) { pin } else { none }
}

// Whether a reader sees an id. with no pinpoint, in a query's flag or not. It takes no scan, as
// it's asked of whole runs of them.
pub fn is_bare_id(written: Str) -> Bool {
  unflagged(written).trim_suffix(".").lower_ascii() is "id" | "ibid"
}

// The same, but only with its period and no flag. One in a flag has its pinpoint from an answer, so
// it doesn't repeat the citation before it.
pub fn is_repeating_id(written: Str) -> Bool { is_bare_id(written) and written.ends_with(".") }

// The form that the author gave a citation of this source. It needn't be one that could be
// followed, so unlike `form_of`, this looks inside a flag and past any unread words.
pub fn shape_of(written: Str, origin: Origin, id: SourceId, sources: [Source]) -> Shape? {
  words = unflagged(written)
  source = sources[id]
  wordings = [source] + sources.filter(it => it.merged?.into == id)
  found = scan(words, wordings).filter(it => it.mention is not :unread)
  match found.first()?.mention {
    some(:full(cited, _)) if found[0].from == 0 and is_shortened(cited, wordings) => :reporter

    // Marked words are in full, whatever we'd read in them.
    _ if origin == :in_full => :full
    some(:full(_, _)) => :full

    // "Katz at 351" is followed as a supra is, but only lacks its volume.
    some(:short(:supra(name, _, _))) if words.starts_with("{name} at ") and source.has_report() =>
      :reporter
    some(:short(form)) => form.shape()

    // It may use a name that the editor has since changed.
    else => if words.contains("supra") { :supra } else { none }
  }
}

// "Katz, 389 U.S. 347" is read as a source, but is shorthand. Its name needn't still be in use.
fn is_shortened(cited: Source, wordings: [Source]) -> Bool {
  if cited.volume.is_empty() or not cited.ending.is_empty() or cited.is_legislation() {
    return false
  }

  not cited.title.is_empty()
    and not cited.title.contains(" v. ")
    and wordings.all(it => it.title != cited.title)
}
