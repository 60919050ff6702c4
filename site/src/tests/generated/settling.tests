// A query ends up as it would have, had the page known all along what the editor tells it. So the
// same chapter is pasted twice: as it's written, and in words that the page needs no help with.
import random
import ../../rules/chapter { Chapter, Reference }
import ../../rules/source { Cite }
import ../helpers/chapters { indexed, marked_unread, merged, moved_to_end, named, traced }

const blackstone = "4 William Blackstone, Commentaries *223"

// As it's written, and as the page could have read it.
const clauses: List<(Text, Text)> = [
  (blackstone, "{blackstone} (1769)"),
  (
    "Kats v. Ohio, 1 U.S. 2, 6 (1967) (Bo, J., dissenting)",
    "Katz v. Ohio, 1 U.S. 2, 6 (1967) (Bo, J., dissenting)",
  ),
  ("18 U.S.C. § 2703(a) (1994)", "18 U.S.C. § 2703(a) (2018)"),
  ("NFIB, 7 U.S. at 9", "Sebelius, 7 U.S. at 9"),
]

const others: List<Text> = [
  "Katz v. Ohio, 1 U.S. 2, 5 (1967)",
  "18 U.S.C. § 2703 (2018)",
  "18 U.S.C. § 2703(d)",
  "Magna Carta cl. 39",
  "Blackstone, supra note 1, at *5",
  "supra note 2, at 9",
  "1 U.S. at 7",
  "id.",
  "id.",
  "id. (plurality opinion)",
  "id. at 8",
  "id. § 2705",
  "id. § 2703(b)",
]

// Every source that's merged or named is cited here.
const last_note =
  "Katz v. Ohio, 1 U.S. 2 (1967); 18 U.S.C. § 2703 (2018); Sebelius v. Ohio, 7 U.S. 8 (2012)."

fn meaning(chapter: Chapter, reference: Reference) -> Text {
  match reference.target {
    :source(cite, _) => place(chapter, cite)
    :query(query) =>
      "? {query.choices.map(it => place(chapter, query.cite_for(it))).sorted().join(" or ")}"
    else => "neither"
  }
}

fn place(chapter: Chapter, cite: Cite) -> Text {
  source = chapter.sources[cite.source]
  "{source.title} {source.start}, {cite.pin} ({cite.opinion})"
}

test "each query is settled, or offers its choices, as if the page had known" (seed: Int) {
  set_time_limit(120s)
  var rng = random.new(seed)
  all = clauses + others.map(it => (it, it))
  drawn = List.filled_by(
    2 + rng.below(6),
    _ => List.filled_by(1 + rng.below(2), _ => all[rng.below(all.size)]),
  )
  written = drawn.map(note => "See {note.map(it => it.0).join("; ").trim_suffix(".")}.")
  readable = drawn.map(note => "See {note.map(it => it.1).join("; ").trim_suffix(".")}.")
  (pasted, known) = (traced(written + [last_note]), traced(readable + [last_note]))

  // She moves the notes about, and then tells the page each thing in any order.
  var chapter = copy pasted, acts: List<Int> = [0, 1, 2, 3]
  for _ in 0..3 { chapter = moved_to_end(chapter, 1 + rng.below(drawn.size)) }
  rng.shuffle(edit acts)
  for act in acts {
    rows = indexed(chapter).join("\n")
    match act {
      0 => while chapter.unread().first_where(it => it.words == blackstone) is some(unread) {
        chapter = marked_unread(chapter, unread, "*223", :book)
      }
      1 => if rows.contains("Kats") { chapter = merged(chapter, "Katz", "Kats") }
      2 => if rows.contains("2703 (1994)") {
        chapter = merged(chapter, "2703 (2018)", "2703 (1994)")
      }
      else => chapter = named(chapter, "Sebelius", "NFIB")
    }
  }

  now = Map.of(chapter.references(), it => (it.id, meaning(chapter, it)))
  for i, reference in pasted.references() {
    if reference.target is not :query(_) { continue }
    expect (written, i, now[reference.id]) == (written, i, meaning(known, known.references()[i]))
  }
}
