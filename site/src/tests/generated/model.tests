// A slow, plain chapter, written from the README. It's told what each reference means, and words it
// from the table below. It shares no code with the page, and never reads any text.
import ../../rules/house { HouseRules }

// A full citation has its page between `head` and `tail`. A case's `volume` and `start` are for its
// short form, and a code's `section` is what an id. says to mean the whole of it. A rule has
// no pages, and its `rule` is its number.
pub data Work {
  kind: Text,
  head: Text,
  to_page: Text = ", ",
  tail: Text = "",
  name: Text = "",
  volume: Text = "",
  start: Text = "",
  section: Text = "",
  rule: Text = "",
}

fn case(title: Str, volume: Str, start: Str, tail: Str, name: Str) -> Work {
  Work { kind: "Cases", head: "{title}, {volume} {start}", tail, name, volume, start }
}

fn book(head: Str, tail: Str, name: Str) -> Work {
  Work { kind: "Books", head, to_page: " ", tail, name }
}

fn rule(number: Str) -> Work {
  Work { kind: "Statutes and rules", head: "Fed. R. Evid. {number}", to_page: " ", rule: number }
}

// These are in the table's order. Two cases share a name and a volume, and two books an author.
pub const works: List<Work> = [
  Work {
    kind: "Cases",
    head: "12 F.3d 45",
    tail: " (2d Cir. 1993)",
    volume: "12 F.3d",
    start: "45",
  },
  case("Katz v. United States", "389 U.S.", "347", " (1967)", "Katz"),
  case("Marbury v. Madison", "1 Cranch", "137", " (1803)", "Marbury"),
  case("Ohio v. Katz", "389 U.S.", "500", " (1968)", "Katz"),
  Work {
    kind: "Statutes and rules",
    head: "18 U.S.C. § 2703",
    to_page: ", at ",
    tail: " (2018)",
    section: "§ 2703",
  },
  rule("5"),
  rule("9"),
  rule("12–14"),
  rule("702"),
  Work { kind: "Statutes and rules", head: "Magna Carta", to_page: " " },
  book("Al Bo, Lies", " (1990)", "Bo"),
  book("Al Bo, Spies", " (1991)", "Bo"),
  book("Cy Do, Ties", " (1992) [hereinafter Old Ties]", "Old Ties"),
  Work {
    kind: "Articles",
    head: "Charles A. Reich, “The New Property,” 73 Yale L.J. 733",
    tail: " (1964)",
    name: "Reich",
  },
  Work {
    kind: "Articles",
    head: "Samuel D. Warren & Louis D. Brandeis, The Right to Privacy, 4 Harv. L. Rev. 193",
    tail: " (1890)",
    name: "Warren & Brandeis",
  },
  Work {
    kind: "Other authorities",
    head: "Brief for Petitioner",
    to_page: " at ",
    tail: ", Katz v. United States, 389 U.S. 347 (1967) (No. 35)",
    name: "Brief for Petitioner",
  },
  Work {
    kind: "Other authorities",
    head: "Jane Doe, Post",
    to_page: " ",
    tail: " (2020), https://a.org/1",
    name: "Doe",
  },
]

// The page can't read this one until the editor has marked it.
pub const magna_carta = works.find_where(it => it.head == "Magna Carta") else panic("it's a work")

const court = "majority opinion"

// The citation in this is the quoted writer's.
const quotation = "“see Katz v. United States, 389 U.S. 347, 351 (1967)”"

pub data Meant { work: Int, page: Text, opinion: Text = court }

// A page that's given for a rule is another rule, and only what follows its number is a pinpoint.
fn paged(meant: Meant) -> Meant {
  if works[meant.work].rule.is_empty() { return meant }
  (number, rest) = meant.page.cut(' ')
  work = works.find_where(it => not number.is_empty() and it.rule == number) else return meant
  Meant { work, page: rest else "" }
}

// What a writer puts in a note, and what that then stands for.
pub type Mention = full(Meant) | short(Meant) | id(page: Text) | unread | quoted

pub type Shape = full | id | supra | reporter

pub type Item =
  | cite(Meant)
  | doubt(question: Int, written: Text, page: Text, opinion: Text?)
  | unread(clause: Text)
  | quoted

// A passage with no items has no note. `named` has the opinion, if any, that the writer put in a
// parenthesis after each item, `signaled` whether "see" is before it, and `comment` is prose that
// ends the note. `shapes` has the form that she gave each, and `kept` whether the editor keeps
// that. A note that `opens_with_in` has that word before its first item.
pub data Part {
  page: Int,
  words: Text,
  items: List<Item> = [],
  named: List<Text?> = [],
  signaled: List<Bool> = [],
  shapes: List<Shape?> = [],
  kept: List<Bool> = [],
  comment: Text = "",
  opens_with_in: Bool = false,
}

pub data Model {
  first_note: Int,
  pages: List<Int>,
  parts: List<Part> = [],
  questions: Int = 0,
  clauses: Int = 100,
  // What each question followed when it was written, and the work that it was answered with.
  asked: Map<Int, List<Item>> = Map(),
  answers: Map<Int, Int> = Map(),
  // What the editor has told the page. A merged work has the one that was kept, and whether its
  // pages carry over.
  is_marked: Bool = false,
  names: Map<Int, Text> = Map(),
  merged: Map<Int, (Int, Bool)> = Map(),
}

data Placed { note: Int, page: Int, item: Item }

fn Item.work(self) -> Int? {
  if self is :cite(meant) { meant.work } else { none }
}

// Every item in the parts before this one.
fn Model.above(self, index: Int) -> List<Placed> {
  var placed = List<Placed>()
  for i, part in @parts[..index] {
    placed.extend(part.items.map(item => Placed { note: @number(i), page: part.page, item }))
  }

  placed
}

fn Model.number(self, index: Int) -> Int {
  @first_note + @parts[..index].count(part => not part.items.is_empty())
}

pub fn Model.items(self) -> List<Item> { @parts.flat_map(part => part.items) }

fn followed(note: Int, earlier: [Placed]) -> List<Item> {
  last = earlier.last() else return []
  if last.note < note - 1 { return [] }
  earlier.filter(it => it.note == last.note).map(it => it.item)
}

// Gives a part a new note, and returns that as its writer would type it.
pub fn Model.write(
  edit self,
  index: Int,
  mentions: [Mention],
  named: [Text?],
  opens_with_in: Bool,
  rules: HouseRules,
) -> Text {
  (note, page) = (@number(index), @parts[index].page)
  var earlier = @above(index), items = List<Item>(), clauses = List<Text>(), shapes = List<Shape?>()
  for i, mention in mentions {
    is_first = items.is_empty() and not opens_with_in
    (item, clause): (Item, Text) = match mention {
      :full(given) => (:cite(paged(given)), @in_full(paged(given)))
      :short(given) => {
        meant = paged(given)
        (:cite(meant), @shortened(meant, note, earlier, _ => true, rules) else @in_full(meant))
      }
      :unread => {
        @clauses += 1
        meant = Meant { work: magna_carta, page: "cl. {@clauses}" }
        (
          if @is_marked { :cite(meant) } else { :unread(meant.page) },
          signal(is_first) + @in_full(meant),
        )
      }
      :quoted => (:quoted, quotation)
      :id(pin) => {
        written = "{if is_first { "Id." } else { "id." }}{at(pin)}"
        (@follow_id(written, pin, followed(note, earlier)), written)
      }
    }

    shapes.push(match (mention, item) {
      (:id(_), _) => Shape.id
      (_, :cite(meant)) if mention is :short(_) and clause != @in_full(meant) =>
        short_shape(works[meant.work], rules)
      else => Shape.full
    })

    items.push(item.with_opinion(named[i]))
    earlier.push(Placed { note, page, item: items[i] })
    clauses.push(clause + parenthesis(named[i]))
  }

  signaled = mentions.map(mention => mention == :unread)
  kept = List.filled(items.size, false)
  @parts[index] = Part {
    ..@parts[index],
    items,
    named,
    signaled,
    shapes,
    kept,
    comment: "",
    opens_with_in,
  }

  @settle()
  sentence(clauses, opens_with_in)
}

fn Item.with_opinion(self, named: Text?) -> Item {
  words = named else return self
  opinion = if words == "opinion of the Court" { court } else { words }
  match self {
    :cite(meant) if works[meant.work].kind == "Cases" => :cite(Meant { ..meant, opinion })
    :doubt(question, written, page, _) => :doubt(question, written, page, opinion)
    else => self
  }
}

fn parenthesis(named: Text?) -> Text {
  if named is some(opinion) { " ({opinion})" } else { "" }
}

fn Model.follow_id(edit self, written: Str, pin: Str, before: [Item]) -> Item {
  match before.last() {
    some(:cite(last)) if before.all(item => item.work() == last.work) => {
      :cite(paged(Meant { ..last, page: if pin.is_empty() { last.page } else { pin } }))
    }
    some(:doubt(question, _, page, opinion)) if before.all(item => item.waits_on(question)) => {
      :doubt(question, written, if pin.is_empty() { page } else { pin }, opinion)
    }
    else => {
      @questions += 1
      @asked[@questions] = before
      :doubt(@questions, written, pin, none)
    }
  }
}

fn Item.waits_on(self, question: Int) -> Bool { self is :doubt(it, _, _, _) and it == question }

pub fn Model.answer(edit self, question: Int, choice: Meant) {
  @answers[question] = choice.work
  for edit part in @parts {
    part.items = part.items.map(item => item.answered(question, choice))
  }
}

fn Item.answered(self, question: Int, choice: Meant) -> Item {
  :doubt(it, _, page, opinion) = self else return self
  if it != question { return self }
  Item.cite(if page.is_empty() { choice } else { paged(Meant { ..choice, page }) })
    .with_opinion(opinion)
}

// Changes every item, in the notes and in what the questions followed.
fn Model.change(edit self, changed: fn(Item) -> Item) {
  for edit part in @parts { part.items = part.items.map(changed) }
  for _, edit followed in @asked { followed = followed.map(changed) }
}

// A clause that's no longer in any note can't be marked, and counts as soon as another is.
pub fn Model.mark(edit self, clause: Str) {
  @is_marked = true
  in_notes = @items()
  @change(item => match item {
    :unread(page) if page == clause or not in_notes.has(item) =>
      :cite(Meant { work: magna_carta, page })
    else => item
  })

  @settle()
}

pub fn Model.merge(edit self, kept: Int, other: Int, pages_carry: Bool) {
  for _, edit it in @merged {
    if it.0 == other { it = (kept, it.1 and pages_carry) }
  }

  @merged[other] = (kept, pages_carry)
  if not @names.has(kept) and @names.get(other) is some(name) { @names[kept] = name }
  @settle()
}

fn Model.kept(self, work: Int) -> Int { @merged.get(work)?.0 else work }

// An id. would have been traced if all that it followed is now known to be one work.
fn Model.settle(edit self) {
  for question in @asked.keys() {
    followed = copy @asked[question]
    :cite(last) = followed.last() else continue
    work = @kept(last.work)
    if followed.any(item => item.work().map(it => @kept(it)) != work) { continue }
    if @answers.get(question) is some(chosen) and @kept(chosen) != work { continue }
    @change(item => item.answered(question, last))
  }

  merged = copy @merged
  for edit part in @parts {
    for edit item in part.items {
      :cite(meant) = item else continue
      (work, pages_carry) = merged.get(meant.work) else continue
      item = :cite(Meant { ..meant, work, page: if pages_carry { meant.page } else { "" } })
    }
  }
}

// Each part's note as it prints, which is empty if it has none.
pub fn Model.notes(self, rules: HouseRules) -> List<Text> {
  all = @items()
  var notes = List<Text>(), running = 0
  for i, part in @parts {
    var earlier = @above(i), clauses = List<Text>()
    for position, item in part.items {
      here = Placed { note: @number(i), page: part.page, item }
      shape = if part.kept[position] { part.shapes[position] } else { none }
      follows_in = part.opens_with_in and position == 0
      is_first = position == 0 and not follows_in
      as_kept = @as_kept(shape, here, is_first, earlier, work => all.any(it => it.work() == work))
      after_id = match (shape, as_kept) {
        (_, none) if not follows_in => id_pin(here, earlier, running, rules)
        (some(:id), _) => as_kept
        else => none
      }

      running = if after_id is none { 0 } else { running + 1 }
      lead = if part.signaled[position] { signal(is_first) } else { "" }
      word = if is_first and lead.is_empty() { rules.id_word.capital } else { rules.id_word.lower }

      clause = match (item, after_id) {
        (:unread(page), _) => @in_full(Meant { work: magna_carta, page })
        (:quoted, _) => quotation
        (:doubt(_, written, _, _), _) => "[query: {written}]"
        (:cite(_), some(pin)) => "{word}{pin}"
        (:cite(meant), none) => {
          as_kept
            else @shortened(
              meant,
              here.note,
              earlier,
              work => all.any(it => it.work() == work),
              rules,
            )
            else @in_full(meant)
        }
      }

      needed = opinion_to_name(item, if after_id is none { none } else { earlier.last()?.item })
      clauses.push(lead + clause + parenthesis(part.named[position] else needed))
      earlier.push(here)
    }

    notes.push(
      if clauses.is_empty() { "" } else { sentence(clauses, part.opens_with_in) + part.comment }
    )
  }

  notes
}

// An item in its kept form, or what follows the word for an id., unless that would mislead.
fn Model.as_kept(
  self,
  shape: Shape?,
  here: Placed,
  is_first: Bool,
  earlier: [Placed],
  is_cited: fn(Int) -> Bool,
) -> Text? {
  :cite(meant) = here.item else return none
  first = (try earlier.first_where(it => it.item.work() == meant.work)).note
  work = @work(meant.work)
  lax = HouseRules { five_note_rule: false }
  match try shape {
    :full => @in_full(meant)
    :id => id_pin(here, earlier, 0, lax)
    :reporter if work.volume.is_empty() => none

    // Every pinpoint here is before the first page of the case that has no name.
    :reporter if work.name.is_empty() => if meant.page.is_empty() { work.head } else { none }
    :reporter => @shortened(meant, here.note, earlier, is_cited, lax)
    :supra if work.name.is_empty() => {
      is_alone = earlier.all(it => it.note != first or it.item.work() == meant.work)
      if not is_alone or first == here.note or meant.page.is_empty() { return none }
      "{if is_first { "S" } else { "s" }}upra note {first},{at(meant.page)}"
    }
    :supra =>
      @shortened(meant, here.note, earlier, is_cited, HouseRules { ..lax, case_form: :supra })
  }
}

fn short_shape(work: Work, rules: HouseRules) -> Shape {
  if not work.volume.is_empty() and rules.case_form == :reporter { :reporter } else { :supra }
}

// The item's opinion, unless a reader would take that one anyway. She takes an id. for the opinion
// that it `follows`, and anything else for the Court's.
fn opinion_to_name(item: Item, follows: Item?) -> Text? {
  :cite(meant) = item else return none
  taken = if follows is some(:cite(last)) { last.opinion } else { court }
  if taken == meant.opinion { none } else { meant.opinion }
}

// What follows "id.", if this item can be one.
fn id_pin(here: Placed, earlier: [Placed], running: Int, rules: HouseRules) -> Text? {
  :cite(meant) = here.item else return none
  before = followed(here.note, earlier)
  :cite(last) = try before.last() else return none
  if before.any(item => item.work() != meant.work) { return none }
  if rules.id_use == :not_at_all or (rules.id_use == :three_running and running >= 3) {
    return none
  }

  if not rules.id_crosses_pages and earlier.last()?.page != here.page { return none }
  if last.page == meant.page { return "" }
  if not works[meant.work].rule.is_empty() { return none }
  if not meant.page.is_empty() { return at(meant.page) }
  section = works[meant.work].section
  if section.is_empty() { none } else { " {section}" }
}

fn Model.shortened(
  self,
  meant: Meant,
  note: Int,
  earlier: [Placed],
  is_cited: fn(Int) -> Bool,
  rules: HouseRules,
) -> Text? {
  work = @work(meant.work)
  notes = earlier.filter(it => it.item.work() == meant.work).map(it => it.note)
  (first, last) = (try notes.first(), try notes.last())
  is_far = work.kind == "Cases" and rules.five_note_rule and note - last > 5
  if work.name.is_empty() or is_far { return none }

  namesake = works.find_where(other => other.name == work.name and other.head != work.head)
  is_shared = namesake is some(other) and is_cited(other)
  if short_shape(work, rules) == :reporter {
    place = if meant.page.is_empty() { " {work.start}" } else { at(meant.page) }
    return if is_shared { none } else { "{work.name}, {work.volume}{place}" }
  }

  pin = if meant.page.is_empty() { "" } else { ",{at(meant.page)}" }
  if first == note {
    return if is_shared { none } else { "{work.name}, supra{pin}" }
  }

  if is_shared and earlier.any(it => it.note == first and it.item.work() == namesake) {
    return none
  }

  "{work.name}, supra note {first}{pin}"
}

// A work with the editor's name for it. Its old name is still one that a reader could take it by.
fn Model.work(self, index: Int) -> Work {
  work = works[index]
  name = @names.get(index) else return work
  Work { ..work, name, tail: work.tail.replace("hereinafter {work.name}", "hereinafter {name}") }
}

fn Model.in_full(self, meant: Meant) -> Text {
  work = @work(meant.work)
  "{work.head}{if meant.page.is_empty() { "" } else { work.to_page + meant.page }}{work.tail}"
}

fn at(page: Str) -> Text {
  if page.is_empty() { "" } else if page.starts_with("cl.") { " {page}" } else { " at {page}" }
}

fn signal(is_first: Bool) -> Text {
  if is_first { "See " } else { "see " }
}

fn sentence(clauses: [Text], opens_with_in: Bool) -> Text {
  "{if opens_with_in { "In " } else { "" }}{clauses.join("; ").trim_suffix(".")}."
}

// The whole chapter, with these as its parts' notes.
pub fn Model.text(self, notes: [Text]) -> Text {
  @pages
    .map(page => {
      var body = "[page {page}]\n", foot = ""
      for i, part in @parts {
        if part.page != page { continue }
        call = if part.items.is_empty() { "" } else { "[^{@number(i)}]" }
        body.add("\n{part.words}{call}\n")
        if not call.is_empty() { foot.add("{call}: {notes[i]}\n") }
      }

      if foot.is_empty() { body } else { "{body}\n{foot}" }
    })
    .join("\n")
}

pub fn Model.table(self) -> Text {
  var text = "Table of Authorities\n"
  for index, work in works {
    pages = @pages.filter(page => {
      @parts.any(part => part.page == page and part.items.any(item => item.work() == index))
    })

    if pages.is_empty() { continue }
    if not text.contains("\n{work.kind}\n") { text.add("\n{work.kind}\n") }
    text.add(
      "{@in_full(Meant { work: index, page: "" })}\t{pages.map(page => "{page}").join(", ")}\n"
    )
  }

  text
}
