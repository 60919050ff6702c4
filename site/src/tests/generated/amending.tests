// The editor marks any words, and names and merges any sources, in chapters of awkward citations.
import random { Rng }
import ../../amending/marking { Pick, mark, plan }
import ../../amending/merging { can_merge, merge }
import ../../amending/naming { Label, relabel }
import ../../amending/picking { words_in }
import ../../keeping { set_kept }
import ../../parse/span { Span }
import ../../print/wording { in_full, plain }
import ../../rules/arranging { Place, move, place_of }
import ../../rules/authorities { table_of_authorities }
import ../../rules/chapter { Chapter }
import ../../rules/endings { bare }
import ../../rules/house { HouseRules }
import ../../rules/reading { Shape }
import ../../rules/source { Cite, Kind, SourceId }
import ../helpers/chapters {
  all_kept, indexed, offered, printed, retyped, sheet_of, traced, unread_words,
}

const clauses: List<Text> = [
  "4 William Blackstone, Commentaries *223",
  "Parents Involved in Cmty. Schs. v. Seattle Sch. Dist. No. 1, 551 U.S. 701, 720 (2007)",
  "Katz v. Ohio, 1 U.S. 2, 5 (1967) (en banc) (Harlan, J., concurring)",
  "Katz v. Ohio, 3 S. Ct. 4 (1967), cert. denied, 5 U.S. 6 (1968) [https://perma.cc/A-1]",
  "Al Bo, Lies 5 (1990) [hereinafter Fibs] (quoting “É’s Charter”—at 9)",
  "Brief for Petitioner at 12, Doe v. Roe, 3 U.S. 4 (1970) (No. 35)",
  "former 18 U.S.C. § 2703(d) (1994)",
  "18 U.S.C. § 2703 (2018)",
  "18 U.S.C. § 2703",
  "Pub. L. No. 88-352, § 703, 78 Stat. 241, 255",
  "Charter of Acme Co.",
  "id.",
  "id.",
  "id. at 7",
  "id. § 2705",
  "Blackstone, Commentaries, supra note 1, at *5",
  "Katz, supra",
  "Parents Involved, 551 U.S. at 730",
  "supra note 2, at 9",
]

const names: List<Text> = ["", "Blackstone", "Katz", "Parents Involved"]

fn one_of<T: Copy>(edit rng: Rng, items: [T]) -> T { items[rng.below(items.size)] }

fn drawn_chapter(edit rng: Rng) -> Chapter {
  traced(List.filled_by(2 + rng.below(5), _ => {
    "See {List.filled_by(1 + rng.below(2), _ => one_of(edit rng, clauses)).join("; ").trim_suffix(".")}."
  }))
}

// The pinpoint is counted from the start of the words.
data Marks { passage: Int, words: Text, pin: Span?, label: Label }
type Act = mark(Marks) | name(SourceId, Label) | merge(SourceId, SourceId, Bool)

// Any run of words, but more often one that begins or ends where a clause does.
fn drawn_span(edit rng: Rng, text: Str, within: Span) -> Span {
  all = words_in(text, within)
  first = if rng.below(2) == 0 { min(1, all.size - 1) } else { rng.below(all.size) }
  rest = all[first..]
  last = if rng.below(3) == 0 {
    one_of(edit rng, rest)
  } else {
    rest.first_where(it => it.of(text).ends_with(";")) else rest[rest.size - 1]
  }

  Span { from: rest[0].from, to: last.to }
}

fn drawn_act(edit rng: Rng, chapter: Chapter) -> Act {
  label = Label { kind: one_of(edit rng, Kind.all), name: one_of(edit rng, names) }
  rows = table_of_authorities(chapter).map(row => row.source)
  if not rows.is_empty() and rng.below(3) == 0 {
    (a, b) = (one_of(edit rng, rows), one_of(edit rng, rows))
    is_pair = a != b and can_merge(chapter.sources[a], chapter.sources[b])
    return if is_pair { :merge(a, b, rng.below(2) == 0) } else { :name(a, label) }
  }

  passage = one_of(edit rng, chapter.passages()).id
  text = sheet_of(chapter, passage).layout.text
  words = drawn_span(edit rng, text, Span { from: 0, to: text.size })
  pin = if rng.below(2) == 0 { none } else { one_of(edit rng, words_in(text, words)).within(words) }
  :mark(Marks { passage, words: words.of(text), pin, label })
}

// It's none if the act is refused, or if the note doesn't have those words just once.
fn after(take chapter: Chapter, act: Act) -> Chapter? {
  match act {
    :name(source, label) => relabel(edit chapter, source, label)
    :merge(kept, other, pins_carry) => merge(edit chapter, kept, other, pins_carry)
    :mark(Marks { passage, words, pin, label }) => {
      sheet = sheet_of(chapter, passage)
      from = try sheet.layout.text.find_bytes(words)
      if sheet.layout.text.bytes.find_last_bytes(words) != from { return none }
      pick = Pick {
        words: Span { from, to: from + words.size },
        pin: pin.map(it => Span { from: from + it.from, to: from + it.to }),
        label,
      }

      planned = plan(chapter, sheet, pick) catch _ { return none }
      row = plain(in_full(bare(planned.row(chapter.sources)))).lower_ascii()
      mark(edit chapter, planned)

      // The row that she was shown is in the table, once.
      expect table_of_authorities(chapter)
          .count(it => plain(in_full(bare(chapter.sources[it.source]))).lower_ascii() == row)
        == 1
    }
  }

  chapter
}

fn shuffled(take chapter: Chapter, seed: Int) -> Chapter {
  var rng = random.new(seed)
  for passage in chapter.passages() {
    from = place_of(chapter, passage.id) else panic("it's in the chapter")
    move(edit chapter, from, Place { page: rng.below(chapter.pages.size), index: rng.below(3) })
  }

  chapter
}

fn shown(chapter: Chapter) -> List<Text> {
  printed(chapter) + indexed(chapter) + offered(chapter) + unread_words(chapter)
}

// Only a case has opinions.
fn cites(chapter: Chapter) -> List<Cite> {
  chapter.references().filter_map(it => it.cite()).map(cite => {
    if chapter.sources[cite.source].kind == :case { cite } else { Cite { ..cite, opinion: "" } }
  })
}

// The author's words, which are all in some reference or in the prose around one.
fn as_written(chapter: Chapter) -> List<Text> {
  chapter.passages().filter_map(it => it.note).map(note => {
    note.references.map(it => it.lead + it.written).join("") + note.ending
  })
}

test "moving notes before or after gives the same chapter, and no word is lost" (seed: Int) {
  set_time_limit(120s)
  var rng = random.new(seed)
  var chapter = drawn_chapter(edit rng)
  for _ in 0..6 {
    act = drawn_act(edit rng, chapter)
    next = after(chapter, act) else continue
    expect as_written(next) == as_written(chapter)
    if after(shuffled(chapter, seed), act) is some(moved_first) {
      expect shown(moved_first) == shown(shuffled(next, seed))
    }

    chapter = next
  }
}

test "what she has told the page outlasts an edit of the prose in any note" (seed: Int) {
  set_time_limit(120s)
  var rng = random.new(seed)
  var chapter = drawn_chapter(edit rng)
  for _ in 0..6 {
    chapter = after(chapter, drawn_act(edit rng, chapter)) else continue
  }

  chapter = shuffled(chapter, seed)
  for i, note in printed(chapter) {
    edited = retyped(chapter, i + 1, "It is so. {note}")
    expect cites(edited) == cites(chapter) and indexed(edited) == indexed(chapter)
  }
}

fn kept_shapes(chapter: Chapter) -> List<Shape> { chapter.references().filter_map(it => it.kept) }

fn none_kept(take chapter: Chapter) -> Chapter {
  for id in chapter.references().map(it => it.id) { chapter = set_kept(chapter, id, none) }
  chapter
}

test "kept forms outlast all that, and letting them go leaves no trace" (
  seed: Int,
  rules: HouseRules,
) {
  set_time_limit(120s)
  var rng = random.new(seed)
  var chapter = drawn_chapter(edit rng)
  for _ in 0..4 {
    chapter = all_kept(chapter, rules)
    next = after(chapter, drawn_act(edit rng, chapter)) else continue
    expect kept_shapes(next) == kept_shapes(chapter)
    chapter = next
  }

  bare = none_kept(shuffled(chapter, seed))
  expect none_kept(all_kept(bare, rules)) == bare

  chapter = all_kept(shuffled(chapter, seed), rules)
  for i, note in printed(chapter, rules) {
    edited = retyped(chapter, i + 1, "It is so. {note}", rules)
    expect kept_shapes(edited) == kept_shapes(chapter)
    expect cites(edited) == cites(chapter) and indexed(edited) == indexed(bare)
  }
}
