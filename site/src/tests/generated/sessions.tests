// An editor works at random, and the page has to print what the model does, to the letter.
import json
import random { Rng }
import ../../amending/answering { answer }
import ../../amending/merging { merge }
import ../../amending/naming { Label, relabel }
import ../../editing/revising { Draft, revised }
import ../../keeping { form_to_keep, set_kept }
import ../../parse/manuscript { read_manuscript }
import ../../parse/tracing { trace }
import ../../print/edition { typeset }
import ../../print/plain_text { chapter_text, table_text }
import ../../rules/arranging { Place, move, place_of, remove }
import ../../rules/authorities { table_of_authorities }
import ../../rules/chapter { Chapter }
import ../../rules/house { CaseForm, HouseRules, IdUse }
import ../../rules/source { SourceId }
import ../../saved { Desk, read_desk }
import ../helpers/chapters { marked_unread }
import ./model { Meant, Mention, Model, Part, magna_carta, works }

// `shelf` has the few works that this chapter cites, so that they're often cited again.
data Session { chapter: Chapter, model: Model, rules: HouseRules, shelf: List<Int>, rng: Rng }

const pins: List<Text> = ["", "", "5", "9", "12–14 n.2"]

const opinions: List<Text> = [
  "Harlan, J., concurring",
  "plurality opinion",
  "majority opinion",
  "opinion of the Court",
  "opinion of Roberts, C.J.",
]

fn Session.new(seed: Int, rules: HouseRules) -> Session {
  var rng = random.new(seed)
  readable = List.filled_by(works.size, i => i).filter(work => work != magna_carta)
  first = rng.below(readable.size)
  shelf = List.filled_by(1 + rng.below(4), i => readable[(first + i) % readable.size])
  model = Model { first_note: 1 + rng.below(2) * 6, pages: [8, 9, 10, 12] }
  var session = Session { chapter: Chapter {}, model, rules, shelf, rng }
  session.paste()
  session
}

fn Session.paste(edit self) {
  var notes = List<Text>()
  for i, page in List.filled_by(1 + @rng.below(14), _ => @rng.below(4)).sorted() {
    @model.parts.push(Part { page: @model.pages[page], words: "Words {i}." })
    notes.push(@write(i, opinions))
  }

  @chapter = trace(read_manuscript(@model.text(notes)))
}

fn Session.write(edit self, index: Int, to_name: [Text]) -> Text {
  var mentions = List<Mention>(), named = List<Text?>()
  for _ in 0..max(1, @rng.below(4)) {
    page = pins[@rng.below(pins.size)]
    meant = Meant { work: @shelf[@rng.below(@shelf.size)], page }
    mention: Mention = match @rng.below(21) {
      0 | 1 => :unread
      2..=7 => :id(page)
      8..=13 => :short(meant)
      14 => :quoted
      else => :full(meant)
    }

    may_name =
      mention is :id(_) or (mention is :full(_) | :short(_) and works[meant.work].kind == "Cases")
    mentions.push(mention)
    named.push(if may_name { to_name.get(@rng.below(2 * to_name.size)) } else { none })
  }

  opens_with_in = mentions[0] != :unread and @rng.below(6) == 0
  @model.write(index, mentions, named, opens_with_in, @rules)
}

fn Session.place(self, index: Int) -> Place {
  place_of(@chapter, @chapter.passages()[index].id) else panic("it's in the chapter")
}

fn Session.move(edit self, index: Int) {
  to = Place { page: @rng.below(4), index: @rng.below(5) }
  from = @place(index)
  move(edit @chapter, from, to)
  part = Part { ..@model.parts.remove(index), page: @model.pages[to.page] }
  ahead = min(to.index, @model.parts.count(it => it.page == part.page))
  @model.parts.insert(@model.parts.count(it => it.page < part.page) + ahead, part)
}

fn Session.remove(edit self, index: Int) {
  place = @place(index)
  remove(edit @chapter, place)
  if @model.parts[index].items.is_empty() {
    _ = @model.parts.remove(index)
  } else {
    @model.parts[index].items = []
  }
}

// Answers one reference's query with what another means, if those are a query and a cite.
fn Session.answer(edit self) {
  (items, references) = (@model.items(), @chapter.references())
  (start, chosen) = (@rng.below(items.size + 1), @rng.below(items.size + 1))
  asked = items[start..].find_where(item => item is :doubt(_, _, _, _)) else return
  (:doubt(question, _, _, _), some(:cite(meant))) =
    (items[start + asked], items.get(chosen)) else return
  :query(query) = references[start + asked].target else panic("it should be a query")
  answer(edit @chapter, query.question, references[chosen].cite() else panic("it should be a cite"))
  @model.answer(question, meant)
}

// Marks one of the unread clauses of Magna Carta.
fn Session.mark(edit self) {
  all = @chapter.unread().filter(it => it.words.starts_with("Magna Carta "))
  unread = all.get(@rng.below(all.size + 1)) else return
  clause = unread.words.trim_prefix("Magna Carta ")
  @chapter = marked_unread(@chapter, unread, clause, :statute)
  @model.mark(clause)
}

// The work that some reference cites, and its source, unless it's legislation.
fn Session.some_work(edit self) -> (Int, SourceId)? {
  items = @model.items()
  at = @rng.below(items.size + 1)
  :cite(meant) = try items.get(at) else return none
  cite = @chapter.references()[at].cite() else panic("it should be a cite")
  if works[meant.work].kind == "Statutes and rules" { none } else { (meant.work, cite.source) }
}

fn Session.name(edit self) {
  (work, source) = @some_work() else return
  name = "Name{work}x{@rng.below(2)}"
  relabel(edit @chapter, source, Label { kind: @chapter.sources[source].kind, name })
  @model.names[work] = name
}

// Any two of the works differ in volume, first page or edition.
fn Session.merge(edit self) {
  (kept, other) = (@some_work() else return, @some_work() else return)
  if kept == other or works[kept.0].kind != works[other.0].kind { return }
  pins_carry = @rng.below(2) == 0
  merge(edit @chapter, kept.1, other.1, pins_carry)
  @model.merge(kept.0, other.0, pins_carry)
}

fn Session.retype(edit self, index: Int, note: Str) {
  (edition, id) = (typeset(@chapter, @rules), @chapter.passages()[index].id)
  draft = Draft { ..Draft.of(edition.passage(id) else panic("it's in the chapter")), note }
  @chapter = revised(@chapter, edition, id, draft)
}

// Adds a sentence to a note, and leaves its citations as they print.
fn Session.comment(edit self, index: Int) {
  if @model.parts[index].items.is_empty() { return }
  @model.parts[index].comment.add(" Nobody doubts it.")
  before = copy @chapter.passages()[index].references().list()
  @retype(index, @model.notes(@rules)[index])
  for i, now in @chapter.passages()[index].references() {
    expect now.kept == before[i].kept

    // Only a case prints its opinion. Anything else may take another here, and then counts as
    // typed.
    if now.cite()?.opinion != before[i].cite()?.opinion { @forget_shape(index, i) }
  }
}

// Lets go of a citation whose written form the model can't know, and never keeps it again.
fn Session.forget_shape(edit self, index: Int, at: Int) {
  (@model.parts[index].shapes[at], @model.parts[index].kept[at]) = (none, false)
  @chapter = set_kept(@chapter, @chapter.passages()[index].references()[at].id, none)
}

// A citation that's typed just as it printed is taken for one that was left alone.
fn Session.rewrite(edit self, index: Int) {
  was = @model.notes(@rules)[index].lower_ascii()

  // The judge is a new one, so that what's typed is never a parenthesis that the page added.
  judge = "Judge No{@chapter.next_id}, dissenting"
  note = @write(index, [judge])
  clauses = note.replace(" ({judge})", "").lower_ascii().split_text("; ")
  @retype(index, note)
  for i, clause in clauses {
    if was.contains(clause.trim_prefix("in ").trim_prefix("see ").trim_suffix(".")) {
      @forget_shape(index, i)
    }
  }
}

// Keeps or lets go of some of a note's citations. A form is offered just where it was changed.
fn Session.keep(edit self, index: Int) {
  citations = typeset(@chapter, @rules).citations()
  for i, reference in @chapter.passages()[index].references() {
    citation = citations.first_where(it => it.id == reference.id) else continue
    :source(_, _, choice) = citation.sense else continue
    written = @model.parts[index].shapes[i] else continue
    is_offered = not @model.parts[index].kept[i] and written.name != choice.form.shape().name
    offer = form_to_keep(citation, @chapter.sources)
    expect offer?.name == if is_offered { written.name } else { none }
    if @rng.below(4) == 0 { continue }
    @chapter = set_kept(@chapter, reference.id, offer)
    @model.parts[index].kept[i] = is_offered
  }
}

fn Session.change_rules(edit self) {
  @rules = HouseRules {
    ..@rules,
    id_use: IdUse.all[@rng.below(3)],
    case_form: CaseForm.all[@rng.below(2)],
  }
}

fn Session.reload(edit self) {
  desk = Desk(@chapter, @rules)
  saved = json.encode(desk)
  expect read_desk(saved) == desk

  // The last page counted unread words too, but didn't say so.
  unmarked = saved.replace(`,"counts_unread":true`, "")
  expect unmarked != saved and read_desk(unmarked) == desk
}

fn Session.step(edit self) {
  index = @rng.below(@model.parts.size)
  match @rng.below(18) {
    0 | 1 => @move(index)
    2 => @remove(index)
    3 => @answer()
    4 => @comment(index)
    5 => @rewrite(index)
    6 | 7 => @mark()
    8 => @name()
    9 | 10 => @merge()
    11..=15 => @keep(index)
    16 => @change_rules()
    else => @reload()
  }
}

fn Session.compare(self) {
  expect chapter_text(typeset(@chapter, @rules)) == @model.text(@model.notes(@rules))
  expect table_text(table_of_authorities(@chapter), @chapter.sources) == @model.table()

  // Passages, notes and references are all found by their ids.
  passages = @chapter.passages()
  ids = passages.map(it => it.id)
    + passages.filter_map(it => it.note?.id)
    + @chapter.references().map(it => it.id)
  expect Set.of(ids).size == ids.size and ids.all(id => id < @chapter.next_id)
}

test "whatever the editor does, the chapter and its table print as the model's do" (
  seed: Int,
  rules: HouseRules,
) {
  set_time_limit(120s)
  var session = Session(seed, rules)
  session.compare()
  for _ in 0..42 {
    if session.model.parts.is_empty() { return }
    session.step()
    session.compare()
  }
}
