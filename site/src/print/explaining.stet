// Says in words why a reference reads as it does.
import ../rules/chapter { Doubt, Origin }
import ../rules/house { Choice }
import ../rules/source { Cite }
import ./edition { Citation }

pub fn why_this_form(choice: Choice) -> Text {
  match choice.reason {
    :first_appearance => "In full, as this is its first appearance."
    :follows_itself => "Shortened, as the same source, and no other, is cited just before."
    :five_note_rule => "In full again, as five notes have gone by without it."
    :has_no_short_form => "In full again, as it has no name to shorten it to."
    :would_be_ambiguous => "In full again, as its short name could mean another source."
    :kept => "In the author's form, as you've kept that."
    :cited_before => if choice.form is :supra(_, some(note), _) {
      "Shortened, as it's given in full in note {note}."
    } else {
      "Shortened, as it's given in full above."
    }
  }
}

pub fn why_given_way(citation: Citation) -> Text? {
  :source(_, _, choice) = citation.sense else return none
  if not citation.has_given_way() { return none }
  reason = if choice.reason == :first_appearance {
    "a source's first appearance is always in full"
  } else if citation.kept == :id {
    "an id. wouldn't be sure to lead to this source and pinpoint"
  } else {
    "that short form wouldn't be sure to lead to this source"
  }

  "The author's form is kept, but can't be used here, as {reason}."
}

pub fn how_traced(cite: Cite, origin: Origin) -> Text {
  match origin {
    :in_full => "The author gave it in full"
    :traced => "Traced from the author's shorthand"
    :carried => "Traced, with the pinpoint {cite.pin} carried forward"
    :answered => "Settled by your answer to a query"
  }
}

// These are in the past tense, since the note may have been moved since.
pub table question(doubt: Doubt) -> Str {
  :several_sources => "As written, this followed several sources. Which does it mean?"
  :nothing_before  => "As written, this followed no citation. Which source does it mean?"
  :unknown_name    => "No source in the chapter fits this. Which does it mean?"
  :ambiguous_name  => "More than one source fits this. Which does it mean?"
  :follows_stray   => "As pasted, a citation above this wasn't in any note. Which source does it mean?"
  :act_section     => "As written, this followed a section that has an act's number as well as a code's. If it means the act's, type that in."
  :left_open       => "Nothing says which source this means. Which is it?"
}
