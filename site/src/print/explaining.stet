// Says in words why a reference reads as it does.
import ../rules/chapter { Origin }
import ../rules/house { Choice }
import ../rules/source { Cite }

pub fn why_this_form(choice: Choice) -> Text {
  match choice.reason {
    :first_appearance => "In full, as this is its first appearance."
    :follows_itself => "Shortened, as the same source, and no other, is cited just before."
    :five_note_rule => "In full again, as five notes have gone by without it."
    :has_no_short_form => "In full again, as it has no name to shorten it to."
    :would_be_ambiguous => "In full again, as its short name could mean another source."
    :cited_before => if choice.form is :supra(_, some(note), _) {
      "Shortened, as it's given in full in note {note}."
    } else {
      "Shortened, as it's given in full above."
    }
  }
}

pub fn how_traced(cite: Cite, origin: Origin) -> Text {
  match origin {
    :in_full => "The author gave it in full"
    :traced => "Traced from the author's shorthand"
    :carried => "Traced, with the pinpoint {cite.pin} carried forward"
    :answered => "Settled by your answer to a query"
  }
}
