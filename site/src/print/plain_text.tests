import ../parse/manuscript { read_manuscript }
import ../parse/tracing { trace }
import ../rules/authorities { table_of_authorities }
import ../rules/chapter { Chapter }
import ../rules/house { HouseRules }
import ../tests/helpers/chapters { Step, all_kept, pick, take_step }
import ./edition { typeset }

test "a chapter and its table are written out" {
  chapter = trace(read_manuscript("""
    # Spies
    [page 4]
    One,[7] and so on. Two.[8]
    7. Katz v. Ohio, 1 U.S. 2 (1967).
    8. Id. at 3; Al Bo, Lies 5 (1990).
    [page 5]
    Three.[9]
    9. Katz, 1 U.S. at 4.
    """))
  expect chapter_text(typeset(chapter, HouseRules {})) == """
    [page 4]

    # Spies

    One,[^7] and so on. Two.[^8]

    [^7]: Katz v. Ohio, 1 U.S. 2 (1967).
    [^8]: Id. at 3; Al Bo, Lies 5 (1990).

    [page 5]

    Three.[^9]

    [^9]: Katz, 1 U.S. at 4.

    """
  expect table_text(table_of_authorities(chapter), chapter.sources) == """
    Table of Authorities

    Cases
    Katz v. Ohio, 1 U.S. 2 (1967)\t4, 5

    Books
    Al Bo, Lies (1990)\t4

    """
}

// A full citation as it's written, its authority as the table lists it, and its pinpoint.
data Known { written: Text, authority: Text, pin: Text }

// The part of `marked` between the bars is no part of the authority.
fn known(marked: Str, pin: Str = "") -> Known {
  authority = marked.cut('|').0 + (marked.cut_last('|').1 else "")
  Known { written: marked.replace("|", ""), authority, pin }
}

// Two of these share a volume and a name, and two share an author.
const full_citations: List<Known> = [
  known("Katz v. United States, 389 U.S. 347|, 351| (1967)", pin: "351"),
  known("Ohio v. Katz, 389 U.S. 500 (1968)"),
  known("Spokeo, Inc. v. Robins, 578 U.S. 330|, 339|, 136 S. Ct. 1540 (2016)", pin: "339"),
  known("Marbury v. Madison, 1 Cranch 137|, 177| (1803)", pin: "177"),
  known("12 F.3d 45|, 47| (2d Cir. 1993)", pin: "47"),
  known("Doe v. Roe, 2015 WL 1234|, at *3| (D. Del. 2015)", pin: "*3"),
  known("Daniel J. Solove, Understanding Privacy| 12| (2008)", pin: "12"),
  known("Daniel J. Solove, A Taxonomy of Privacy, 154 U. Pa. L. Rev. 477 (2006)"),
  known("Al Bo & Cy Do, Spies in 1984|, at 5| (1990) [hereinafter Spies of Old]", pin: "5"),
  known("Restatement (Second) of Torts| § 652B| (1977)", pin: "§ 652B"),
  known("Al Bo, Lies, N.Y. Times, May 2, 2018|, at A1|", pin: "A1"),
  known("Stored Communications Act, 18 U.S.C. § 2703|(d)| (2018)", pin: "§ 2703(d)"),
  known("U.S. Const. amend. XIV|, § 1|", pin: "amend. XIV, § 1"),
  known("Fed. R. Evid. 702", pin: "702"),
  known("Fed. R. Civ. P. 12|(b)(6)|", pin: "12(b)(6)"),
  known(
    "Poe v. Moe, 910 F.2d 200|, 204| (9th Cir. 1990), cert. denied, 389 U.S. 500 (1991)",
    pin: "204",
  ),
  Known {
    written: "Civil Rights Act of 1964, Pub. L. No. 88-352, § 703, 78 Stat. 241, 255",
    authority: "Civil Rights Act of 1964, Pub. L. No. 88-352, 78 Stat. 241",
    pin: "§ 703, at 255",
  },
  known("Smith v. Jones, No. 21-12, slip op.| at 5| (9th Cir. 2022)", pin: "5"),
  known("Loper v. Raimondo, 603 U.S. ___ (2024)"),
  known("Exec. Order No. 12,333, 46 Fed. Reg. 59,941 (1981)"),
  known(
    "Laurence H. Tribe, American Constitutional Law| § 15-1, at 1302| (2d ed. 1988)",
    pin: "§ 15-1, at 1302",
  ),
  known(
    "The Federalist No. 78|, at 465| (Alexander Hamilton) (Clinton Rossiter ed., 1961)",
    pin: "465",
  ),
  known("The Federalist No. 10 (James Madison)"),
  known("Cy Do, Spies, Wired (May 2, 2018), https://example.org/a [https://perma.cc/A-1]"),
  known(
    "Brief for Petitioner| at 12|, Katz v. United States, 389 U.S. 347 (1967) (No. 35)",
    pin: "12",
  ),
]

const shorthand: List<Text> = [
  "id.",
  "id.",
  "id. at 9",
  "id. at xii",
  "id. at 4–5 n.2",
  "id. § 5",
  "id. § 6(a), at 7",
  "§ 2703",
  "Solove, supra note 1, at 3",
  "Katz, 389 U.S. at 360",
  "Marbury at 170",
  "supra note 2",
  "note 2",
  "Katz, 389 U.S. at 361 (Harlan, J., concurring)",
  "Poe v. Moe, 910 F.2d 200, 209 (9th Cir. 1990) (plurality opinion)",
]

const citations: List<Text> = full_citations.map(it => it.written) + shorthand
const leads: List<Text> = ["See ", "But cf. ", "This was doubted in "]

data Mention { citation: u8, lead: u8 }
data Draft { mentions: List<Mention>, starts_page: Bool }

fn pasted(drafts: [Draft]) -> Text {
  var text = "[page 1]\nOpening.[1]\n1. {citations[6]}.\n", page = 1
  for i, draft in drafts {
    if draft.starts_page { page += 1 }
    sentences = draft.mentions.first_items(3).map(mention => {
      "{pick(leads, mention.lead)}{pick(citations, mention.citation).trim_suffix(".")}."
    })

    text.add("[page {page}]\nWords.[{i + 2}]\n{i + 2}. Well. {sentences.join(" ")}\n")
  }

  text
}

// Each resolved reference, in words that don't depend on ids: its page, source and pinpoint.
fn meanings(chapter: Chapter) -> List<(Int, Text, Text)> {
  chapter.entries().filter_map(entry => {
    cite = try entry.cite
    (entry.page, plain(in_full(chapter.sources[cite.source])), cite.pin)
  })
}

fn opinions(chapter: Chapter) -> List<Text> {
  cites = chapter.entries().filter_map(entry => entry.cite)
  cites.filter(cite => chapter.sources[cite.source].kind == :case).map(cite => cite.opinion)
}

// Reading back would hide a misreading that's the same both times, so these answers are by hand.
test "each full citation is read as its own authority and pinpoint, whatever comes before it" {
  for first in full_citations {
    for second in full_citations {
      for lead in leads {
        text = "1. {lead}{first.written}. {lead}{second.written}."
        expect meanings(trace(read_manuscript(text)))
          == [(1, first.authority, first.pin), (1, second.authority, second.pin)]
      }
    }
  }
}

// This checks the step that no claim covers, from forms to words and back.
test "after any rearranging, the printed text reads back with the same meanings" (
  drafts: List<Draft>,
  steps: List<Step>,
  rules: HouseRules,
) {
  set_time_limit(120s)
  var chapter = trace(read_manuscript(pasted(drafts.first_items(12))))
  for step in steps { take_step(edit chapter, step) }
  if chapter.note_numbers().is_empty() { return }

  text = chapter_text(typeset(chapter, rules))
  read_back = trace(read_manuscript(text))
  expect meanings(read_back) == meanings(chapter) and opinions(read_back) == opinions(chapter)
  expect chapter_text(typeset(read_back, rules)) == text
  expect table_text(table_of_authorities(read_back), read_back.sources)
    == table_text(table_of_authorities(chapter), chapter.sources)
}

test "with the author's forms kept, the printed text still reads back with the same meanings" (
  drafts: List<Draft>,
  steps: List<Step>,
  rules: HouseRules,
) {
  set_time_limit(120s)
  var chapter = all_kept(trace(read_manuscript(pasted(drafts.first_items(12)))), rules)
  for step in steps { take_step(edit chapter, step) }
  if chapter.note_numbers().is_empty() { return }

  read_back = trace(read_manuscript(chapter_text(typeset(all_kept(chapter, rules), rules))))
  expect meanings(read_back) == meanings(chapter) and opinions(read_back) == opinions(chapter)
}

test "after any rearranging, each source is first printed in full" (
  drafts: List<Draft>,
  steps: List<Step>,
  rules: HouseRules,
) {
  set_time_limit(120s)
  var chapter = trace(read_manuscript(pasted(drafts.first_items(12))))
  meant = Map.of(chapter.references(), reference => (reference.id, reference.cite()))
  for step in steps { take_step(edit chapter, step) }

  var seen = Set<Int>()
  for citation in typeset(chapter, rules).citations() {
    expect citation.cite() == meant[citation.id]
    source = (citation.cite() else continue).source
    if seen.has(source) { continue }
    seen.add(source)
    expect citation.text().starts_with(chapter.sources[source].heading())
    added = if citation.added_opinion is some(opinion) { " ({opinion})" } else { "" }
    expect citation.text()
      .ends_with(chapter.sources[source].ending + chapter.sources[source].history + added)
  }
}
