// What's on the editor's desk, everything that follows from it, and the changes that she can make.
import codec
import sha256
import storage
import extra/undo
import widgets/toasts
import ./amending/answering
import ./amending/marking { Plan }
import ./amending/merging
import ./amending/naming { Label }
import ./amending/picking { Sheet }
import ./keeping { form_to_keep, set_kept }
import ./parse/manuscript { Manuscript }
import ./parse/tracing { trace }
import ./print/edition { Citation, typeset }
import ./print/tally { tally }
import ./print/threads { weave }
import ./editing/revising { Draft, revised }
import ./rules/arranging { Place, place_of }
import ./rules/authorities { table_of_authorities }
import ./rules/chapter { Chapter }
import ./rules/house { HouseRules }
import ./rules/source { Cite, SourceId }
import ./sample { sample_chapter }
import ./saved { Desk, read_desk }

live stored = storage.slot(
  "desk",
  Desk(sample_chapter()),
  from_text: read_desk,
  on.outside_change: take_stored(),
)

// This is apart from the slot, so that she can go on working if the browser's storage is full.
var current = @stored.value
var history = undo.History<Desk>.new(max_steps: 100)

// The text of a save that couldn't be read, until the editor dismisses it.
pub var unreadable_save: Text? = find_unreadable_save()

// At the next save, the slot sets such a text aside as "desk.unread", "desk.unread.2" and so on.
// Dismissing one leaves it there.
fn find_unreadable_save() -> Text? {
  var keys = Storage.keys(:local).filter(key => key.starts_with("desk.unread"))
  keys.sort_by(key => key.size)
  if @stored.is_unreadable { keys.push("desk") }
  for _, key in reverse keys {
    text = Storage.get(:local, key) else continue
    if Storage.get(:local, dismissal_key(text)) is none { return text }
  }

  none
}

pub fn dismiss_unreadable_save() {
  text = @unreadable_save else return
  @unreadable_save = none

  // If the storage is full, she's told again after a reload.
  _ = Storage.set(:local, dismissal_key(text), "yes")
}

fn dismissal_key(text: Str) -> Text { "desk.dismissed.{codec.hex(sha256.sha256(text))}" }

pub live chapter = @current.chapter
pub live rules = @current.rules
pub live edition = typeset(@chapter, @rules)
pub live citations = @edition.citations()
pub live unread = @chapter.unread()
pub live counts = tally(@citations)
pub live authorities = table_of_authorities(@chapter)
pub live threads = weave(@edition)
pub live can_undo = @history.can_undo()
pub live can_redo = @history.can_redo()

// A source's first citation in each note that has one.
pub fn citations_of(source: SourceId) -> List<Citation> {
  all = @citations.filter(citation => citation.cite()?.source == source)
  all.chunks_by(citation => citation.note).map(in_note => in_note[0])
}

// The ids of the references that the last change reworded.
pub var reworded = Set<Int>()

// Puts `next` on the desk, and returns a sentence on what that did to the references.
fn show(next: Desk) -> Text {
  before = Map.of(@citations, citation => (citation.id, citation.text()))
  @stored.set(next)
  @current = next
  @last_removal = none
  changed = @citations.filter(it => before.get(it.id) is some(text) and text != it.text())
  @reworded = Set.of(changed.map(citation => citation.id))
  if not @citations.any(citation => before.has(citation.id)) { return "" }
  if changed.is_empty() { return "No citation had to change." }
  "{changed.size.with_noun("citation", "citations")} changed."
}

// Another tab has made a change, which Undo here would wipe out.
fn take_stored() {
  @current = @stored.value
  @reworded = Set()
  @history.clear()
  announce.stop()
}

// Only the latest change has a toast, so its button never takes back some other change.
action announce(news: Text, was_undone: Bool) {
  restart if running

  if await toasts.show_with_button(news, if was_undone { "Redo it" } else { "Undo it" }) {
    if was_undone { redo() } else { undo() }
  }
}

fn commit(chapter: Chapter, rules: HouseRules, what: Str) {
  proved require chapter.is_sound()

  next = Desk(chapter, rules)
  if next == @current { return }
  @history.record(copy @current)
  announce("{what} {show(next)}", was_undone: false)
}

pub fn undo() {
  var next = copy @current
  if @history.undo(edit next) { announce("Undone. {show(next)}", was_undone: true) }
}

pub fn redo() {
  var next = copy @current
  if @history.redo(edit next) { announce("Redone. {show(next)}", was_undone: false) }
}

// The new chapter has none of the old one's ids, so nothing in one is taken for part of the other.
pub fn begin(manuscript: Manuscript) {
  commit(trace(manuscript, first_id: @chapter.next_id), @rules, "Chapter traced.")
}

pub fn move(passage_id: Int, to: Place) {
  from = place_of(@chapter, passage_id) else return
  var next = copy @chapter
  arranging.move(edit next, from, to)
  commit(next, @rules, "Passage moved.")
}

pub fn move_earlier(passage_id: Int) {
  from = place_of(@chapter, passage_id) else return
  move(passage_id, arranging.step_back(@chapter, from) else return)
}

pub fn move_later(passage_id: Int) {
  from = place_of(@chapter, passage_id) else return
  move(passage_id, arranging.step_on(@chapter, from) else return)
}

// If the last change was a removal, its passage and the time stamp of its press.
data Removal { passage: Int, at: F64 }

var last_removal: Removal? = none

const double_press_ms = 500.0

// After one press, another Remove button is under the pointer or has the focus. A mouse counts its
// own clicks, but a key doesn't, and a finger may not.
fn is_second_press(passage_id: Int, press: PointerEvent) -> Bool {
  if press.click_count > 1 { return true }
  last = @last_removal else return false
  is_aimed_afresh = press.click_count == 1 and not press.touch and passage_id != last.passage
  press.time_stamp - last.at <= double_press_ms and not is_aimed_afresh
}

pub fn remove(passage_id: Int, press: PointerEvent) {
  if is_second_press(passage_id, press) { return }
  place = place_of(@chapter, passage_id) else return
  has_note = arranging.passage_at(@chapter, place).note is not none
  var next = copy @chapter
  arranging.remove(edit next, place)
  commit(next, @rules, if has_note { "Note removed." } else { "Passage removed." })
  @last_removal = Removal { passage: passage_id, at: press.time_stamp }
}

pub fn revise(passage_id: Int, draft: Draft) {
  commit(revised(@chapter, @edition, passage_id, draft), @rules, "Passage saved.")
}

pub fn answer(question: Int, choice: Cite) {
  var next = copy @chapter
  answering.answer(edit next, question, choice)
  commit(next, @rules, "Query answered.")
}

// The words of a passage's note, to pick a citation among.
pub fn sheet_of(passage_id: Int) -> Sheet? {
  note = try arranging.passage_at(@chapter, try place_of(@chapter, passage_id)).note
  Sheet.of(note, try @edition.passage(passage_id)?.note, @chapter.sources)
}

pub fn mark(plan: Plan) {
  var next = copy @chapter
  marking.mark(edit next, plan)
  commit(next, @rules, "Citation marked.")
}

pub fn relabel(source: SourceId, label: Label) {
  var next = copy @chapter
  naming.relabel(edit next, source, label)
  commit(next, @rules, "Source saved.")
}

pub fn merge(kept: SourceId, other: SourceId, pins_carry: Bool) {
  var next = copy @chapter
  merging.merge(edit next, kept, other, pins_carry)
  commit(next, @rules, "Sources merged.")
}

pub fn keep_form(citation: Citation) {
  shape = form_to_keep(citation, @chapter.sources) else return
  next = set_kept(@chapter, citation.id, shape)
  is_held_back =
    typeset(next, @rules).citations().any(it => it.id == citation.id and it.has_given_way())
  commit(next, @rules, if is_held_back { "Kept, but it can't be used here." } else { "Form kept." })
}

pub fn let_go(citation: Citation) {
  commit(set_kept(@chapter, citation.id, none), @rules, "It follows the house rules again.")
}

pub fn set_rules(rules: HouseRules) { commit(@chapter, rules, "House rule changed.") }
