// An editor works at random, and the page has to print what the model does, to the letter.
import json
import random { Rng }
import ./amending/answering { answer }
import ./amending/merging { merge }
import ./amending/naming { Label, relabel }
import ./chapters { marked_unread }
import ./model { Meant, Mention, Model, Part, magna_carta, works }
import ./parse/manuscript { read_manuscript }
import ./parse/tracing { trace }
import ./print/edition { typeset }
import ./print/plain_text { chapter_text, table_text }
import ./revising { Draft, revised }
import ./rules/arranging { Place, move, place_of, remove }
import ./rules/authorities { table_of_authorities }
import ./rules/chapter { Chapter }
import ./rules/house { HouseRules }
import ./rules/source { SourceId }
import ./saved { Desk, read_desk }

// `shelf` has the few works that this chapter cites, so that they're often cited again.
data Session { chapter: Chapter, model: Model, rules: HouseRules, shelf: List<Int>, rng: Rng }

const pins: List<Text> = ["", "", "5", "9", "12–14 n.2"]
const opinions: List<Text> = ["Harlan, J., concurring", "plurality opinion", "majority opinion"]

fn Session.new(seed: Int, rules: HouseRules) -> Session {
  var rng = random.new(seed)
  readable = List.filled_by(works.size, i => i).filter(work => work != magna_carta)
  first = rng.below(readable.size)
  shelf = List.filled_by(1 + rng.below(4), i => readable[(first + i) % readable.size])
  model = Model { first_note: 1 + rng.below(2) * 6, pages: [8, 9, 10, 12] }
  var session = Session { chapter: Chapter {}, model, rules, shelf, rng }
  session.paste()
  session
}

fn Session.paste(edit self) {
  var notes = List<Text>()
  for i, page in List.filled_by(1 + @rng.below(14), _ => @rng.below(4)).sorted() {
    @model.parts.push(Part { page: @model.pages[page], words: "Words {i}." })
    notes.push(@write(i, opinions))
  }

  @chapter = trace(read_manuscript(@model.text(notes)))
}

fn Session.write(edit self, index: Int, to_name: [Text]) -> Text {
  var mentions = List<Mention>(), named = List<Text?>()
  for _ in 0..max(1, @rng.below(4)) {
    page = pins[@rng.below(pins.size)]
    meant = Meant { work: @shelf[@rng.below(@shelf.size)], page }
    mention: Mention = match @rng.below(10) {
      0 => :unread
      1..=3 => :id(page)
      4..=6 => :short(meant)
      else => :full(meant)
    }

    may_name = mention is :id(_) or (mention != :unread and works[meant.work].kind == "Cases")
    mentions.push(mention)
    named.push(if may_name { to_name.get(@rng.below(2 * to_name.size)) } else { none })
  }

  @model.write(index, mentions, named, @rules)
}

fn Session.place(self, index: Int) -> Place {
  place_of(@chapter, @chapter.passages()[index].id) else panic("it's in the chapter")
}

fn Session.move(edit self, index: Int) {
  to = Place { page: @rng.below(4), index: @rng.below(5) }
  from = @place(index)
  move(edit @chapter, from, to)
  part = Part { ..@model.parts.remove(index), page: @model.pages[to.page] }
  ahead = min(to.index, @model.parts.count(it => it.page == part.page))
  @model.parts.insert(@model.parts.count(it => it.page < part.page) + ahead, part)
}

fn Session.remove(edit self, index: Int) {
  place = @place(index)
  remove(edit @chapter, place)
  if @model.parts[index].items.is_empty() {
    _ = @model.parts.remove(index)
  } else {
    @model.parts[index].items = []
  }
}

// Answers one reference's query with what another means, if those are a query and a cite.
fn Session.answer(edit self) {
  (items, references) = (@model.items(), @chapter.references())
  (start, chosen) = (@rng.below(items.size + 1), @rng.below(items.size + 1))
  asked = items[start..].find_where(item => item is :doubt(_, _, _, _)) else return
  (:doubt(question, _, _, _), some(:cite(meant))) =
    (items[start + asked], items.get(chosen)) else return
  :query(query) = references[start + asked].target else panic("it should be a query")
  answer(edit @chapter, query.question, references[chosen].cite() else panic("it should be a cite"))
  @model.answer(question, meant)
}

// Marks one of the unread clauses of Magna Carta.
fn Session.mark(edit self) {
  all = @chapter.unread()
  unread = all.get(@rng.below(all.size + 1)) else return
  clause = unread.words.trim_prefix("Magna Carta ")
  @chapter = marked_unread(@chapter, unread, clause, :statute)
  @model.mark(clause)
}

// The work that some reference cites, and its source, unless it's legislation.
fn Session.some_work(edit self) -> (Int, SourceId)? {
  items = @model.items()
  at = @rng.below(items.size + 1)
  :cite(meant) = try items.get(at) else return none
  cite = @chapter.references()[at].cite() else panic("it should be a cite")
  if works[meant.work].kind == "Statutes and rules" { none } else { (meant.work, cite.source) }
}

fn Session.name(edit self) {
  (work, source) = @some_work() else return
  name = "Name{work}x{@rng.below(2)}"
  relabel(edit @chapter, source, Label { kind: @chapter.sources[source].kind, name })
  @model.names[work] = name
}

// Any two of the works differ in volume, first page or edition.
fn Session.merge(edit self) {
  (kept, other) = (@some_work() else return, @some_work() else return)
  if kept == other or works[kept.0].kind != works[other.0].kind { return }
  pins_carry = @rng.below(2) == 0
  merge(edit @chapter, kept.1, other.1, pins_carry)
  @model.merge(kept.0, other.0, pins_carry)
}

fn Session.retype(edit self, index: Int, note: Str) {
  (edition, id) = (typeset(@chapter, @rules), @chapter.passages()[index].id)
  draft = Draft { ..Draft.of(edition.passage(id) else panic("it's in the chapter")), note }
  @chapter = revised(@chapter, edition, id, draft)
}

// Adds a sentence to a note, and leaves its citations as they print.
fn Session.comment(edit self, index: Int) {
  if @model.parts[index].items.is_empty() { return }
  @model.parts[index].comment.add(" Nobody doubts it.")
  @retype(index, @model.notes(@rules)[index])
}

fn Session.reload(edit self) {
  desk = Desk(@chapter, @rules)
  saved = json.encode(desk)
  expect read_desk(saved) == desk

  // The last page counted unread words too, but didn't say so.
  unmarked = saved.replace(`,"counts_unread":true`, "")
  expect unmarked != saved and read_desk(unmarked) == desk
}

fn Session.step(edit self) {
  index = @rng.below(@model.parts.size)
  match @rng.below(12) {
    0 | 1 => @move(index)
    2 => @remove(index)
    3 => @answer()
    4 => @comment(index)
    5 => {
      // The judge is a new one, so that what's typed is never a parenthesis that the page added.
      judge = "Judge No{@chapter.next_id}, dissenting"
      note = @write(index, [judge])
      @retype(index, note)
    }
    6 | 7 => @mark()
    8 => @name()
    9 | 10 => @merge()
    else => @reload()
  }
}

fn Session.compare(self) {
  expect chapter_text(typeset(@chapter, @rules)) == @model.text(@model.notes(@rules))
  expect table_text(table_of_authorities(@chapter), @chapter.sources) == @model.table()

  // Passages, notes and references are all found by their ids.
  passages = @chapter.passages()
  ids = passages.map(it => it.id)
    + passages.filter_map(it => it.note?.id)
    + @chapter.references().map(it => it.id)
  expect Set.of(ids).size == ids.size and ids.all(id => id < @chapter.next_id)
}

test "whatever the editor does, the chapter and its table print as the model's do" (
  seed: Int,
  rules: HouseRules,
) {
  set_time_limit(120s)
  var session = Session(seed, rules)
  session.compare()
  for _ in 0..28 {
    if session.model.parts.is_empty() { return }
    session.step()
    session.compare()
  }
}
