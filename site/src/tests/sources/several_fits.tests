// A citation that leaves something out is only taken for a source if no other fits as well.
import test_tabs { css }
import ../../print/wording { in_full, plain }
import ../../rules/chapter { Chapter }
import ../helpers/chapters { answered, indexed, one_to_a_page, printed, retyped, traced, without }
import ../helpers/tabs { note, opened }

const older = "18 U.S.C. § 2703 (1994)"
const newer = "18 U.S.C. § 2703 (2018)"
const terry = "Terry v. Ohio, 392 U.S. 1"

test "an undated section is queried if the chapter cites two editions" with test_tabs {
  notes: List<Text> = ["{older}.", "{newer}.", "{terry}, 21 (1968).", "18 U.S.C. § 2703(d)."]
  expect indexed(traced(notes)) == ["{terry} (1968): 3", "{older}: 1", "{newer}: 2"]
  expect indexed(answered(traced(notes), 1))[1..] == ["{older}: 1", "{newer}: 2, 4"]

  tab = opened(one_to_a_page(notes))
  expect note(tab, 4) == "[query: 18 U.S.C. § 2703(d)]."
  expect tab.texts(css(".choice")) == ["18 U.S.C. § 2703(d) (1994)", "18 U.S.C. § 2703(d) (2018)"]
  tab.click("18 U.S.C. § 2703(d) (2018)")
  expect note(tab, 4) == "18 U.S.C. § 2703(d) (2018)."
}

const brief = "Brief for Petitioner, Riley v. California, 573 U.S. 373 (2014)"
const link = "[https://perma.cc/A-1]"

// Two authorities, and citations that leave out what tells them apart.
data Pair { first: Text, second: Text, partial: List<Text> }

const pairs: List<Pair> = [
  Pair {
    first: older,
    second: newer,
    partial: ["18 U.S.C. § 2703", "Stored Communications Act, 18 U.S.C. § 2703(d) {link}"],
  },
  Pair {
    first: "Fed. R. Evid. 702 (1975)",
    second: "Fed. R. Evid. 702 (2011)",
    partial: ["Fed. R. Evid. 702(a)"],
  },
  Pair {
    first: "{brief} (No. 13-132)",
    second: "{brief} (No. 13-212)",
    partial: [brief, "{brief} [hereinafter Riley Brief]"],
  },
  Pair {
    first: "Smith v. Ohio, 500 U.S. 901 (1991)",
    second: "Smith v. Texas, 500 U.S. 901 (1991)",
    partial: ["500 U.S. 901, 902 (1991)", "Smith, 500 U.S. 901", "Smith, 500 U.S. 901 (1991)"],
  },
]

// What the first reference in each note means, or the choices that it offers.
fn meanings(chapter: Chapter) -> List<Text> {
  chapter.passages().filter_map(passage => passage.references().first()?.target).map(target => {
    match target {
      :source(cite, _) => plain(in_full(chapter.sources[cite.source]))
      :query(query) =>
        query.choices.map(it => plain(in_full(chapter.sources[it.source]))).sorted().join(" or ")
      else => "neither"
    }
  })
}

test "wherever it stands, pasted or typed, a citation that two sources fit is put to the editor" {
  for Pair { first, second, partial } in pairs {
    for citation in partial {
      for at in 0..3 {
        var notes: List<Text> = ["{first}.", "{second}."], meant: List<Text> = [first, second]
        notes.insert(at, "Aside.")
        meant.insert(at, "{first} or {second}")
        typed = retyped(traced(notes), at + 1, "See {citation}.")
        notes[at] = "See {citation}."
        for chapter in [traced(notes), typed, retyped(typed, at + 1, "Cf. [query: {citation}].")] {
          expect meanings(chapter) == meant
          expect indexed(chapter).all(row => not row.ends_with("{at + 1}"))
        }
      }

      all_in_one = retyped(traced(["Aside."]), 1, "{citation}; {first}; {second}.")
      expect meanings(all_in_one) == ["{first} or {second}"]
    }
  }
}

test "one that a single source fits is taken for it, though another has been removed" {
  for Pair { first, second, partial } in pairs {
    citation = "{partial[0]}."
    expect meanings(traced([citation, "{second}."])) == [second, second]
    chapter = without(traced(["{first}.", "{second}.", "Aside."]), 1)
    expect meanings(retyped(chapter, 2, citation)) == [second, second]

    // With both gone, it takes nothing from either.
    expect printed(retyped(without(chapter, 1), 1, citation)) == [citation]
  }
}

test "the answer settles the id.s after it, and takes the citation's own link" {
  chapter = traced(["{older}.", "{newer}.", "18 U.S.C. § 2703(d) {link}.", "Id.", "Id. § 2705."])
  expect indexed(answered(chapter, 1))
    == ["{older}: 1", "{newer} {link}: 2, 3, 4", "18 U.S.C. § 2705 (2018): 5"]
}

test "an id. to a section that has two editions is queried too, even after an answer" {
  for before in ["18 U.S.C. § 2701.", "Al Bo, Lies (1990); 18 U.S.C. § 2701."] {
    var chapter = traced(["{older}.", "{newer}.", before, "Id. § 2703(d)."])
    if before.has(';') { chapter = answered(chapter, 0) }
    expect meanings(chapter)[3] == "{older} or {newer}"
    expect printed(answered(chapter, 1))[3] == "18 U.S.C. § 2703(d) (2018)."
  }
}

test "a short form that we print for one of two cases on a page reads back as that one" {
  (smith, jones) = ("Smith v. Ohio, 500 U.S. 901 (1991)", "Jones v. Smith, 500 U.S. 901 (1991)")
  notes = printed(traced(["{smith}.", "{jones}.", "{smith}."]))
  expect notes[2] == "Smith, 500 U.S. 901." and meanings(traced(notes)) == [smith, jones, smith]
}

test "an edition counts though only an id. further on cites it" {
  chapter =
    traced(["18 U.S.C. § 2703.", "{older}.", "18 U.S.C. § 2701 (2018).", "Id.", "Id. § 2703(a)."])
  expect meanings(chapter)[0] == "{older} or {newer}"
}
