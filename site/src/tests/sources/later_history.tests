// What later became of a case is part of its full citation, and is no source.
import ../helpers/chapters { indexed, printed, retyped, traced, without }

const brown = "Brown v. Texas, 500 U.S. 901, 902 (1991)."
const denied = ", cert. denied, 500 U.S. 901 (1991)"

fn doe(pin: Str) -> Text { "Doe v. Roe, 910 F.2d 200{pin} (9th Cir. 1990)" }

test "a denial of certiorari doesn't take the name of another case on its page" {
  notes: List<Text> = [brown, "{doe(", 204")}{denied}.", "Id. at 205."]
  chapter = traced(notes)
  expect printed(chapter) == notes
  expect indexed(chapter) == ["Brown v. Texas, 500 U.S. 901 (1991): 1", "{doe("")}{denied}: 2, 3"]
  expect printed(without(chapter, 2))[1] == "{doe(", 205")}{denied}."
}

const joints: List<Text> = [
  ", cert. denied, ",
  ", cert. granted, ",
  ", aff'd, ",
  ", aff’d per curiam, ",
  ", aff'd mem., ",
  ", aff'd by an equally divided Court, ",
  ", aff'd in part, rev'd in part, ",
  ", rev'd on other grounds, ",
  ", vacated, ",
  ", vacated and remanded, ",
  ", appeal dismissed, ",
  ", reh'g en banc denied, ",
  ", overruled by ",
  "; cert. denied, ",
  " cert. denied ",
]

const reports: List<Text> = [
  "500 U.S. 901 (1991)",
  "500 U.S. 901",
  "500 U.S. 901, 111 S. Ct. 7 (1991)",
  "603 U.S. ___ (2024)",
  "No. 90-1 (U.S. May 2, 1991)",
  "No. 90-1, 1991 WL 77 (U.S. May 2, 1991)",
  "915 F.2d 1 (9th Cir. 1990) (en banc), and cert. denied, 500 U.S. 901 (1991)",
]

test "any later history goes wherever its case's full citation goes, and is never a source" {
  for joint in joints {
    for report in reports {
      // What comes after another parenthesis stays where it is.
      (carried, _) = "{joint}{report}".cut_text(" (en banc)")
      notes: List<Text> = [brown, "See {doe(", 204")}{joint}{report}.", "Id. at 205."]
      chapter = traced(notes)
      expect printed(chapter) == notes
      expect indexed(chapter)
        == ["Brown v. Texas, 500 U.S. 901 (1991): 1", "{doe("")}{carried}: 2, 3"]
      expect printed(without(chapter, 2))[1] == "{doe(", 205")}{carried}."
    }
  }
}

test "after shorthand or another parenthesis it stays as it's written, and is no source" {
  for before in [
    "{doe("")} (holding so)",
    "Doe, 910 F.2d at 204",
    "Doe, 910 F.2d 200",
    "Id. at 9",
  ] {
    for history in joints.map(it => "{it}500 U.S. 901 (1991)")
        + reports.map(it => ", aff'd, {it}") {
      chapter = traced([brown, "{doe("")}.", "{before}{history}.", "Id. at 205."])
      expect printed(chapter)[2].ends_with("{history}.") and printed(chapter)[3] == "Id. at 205."
      expect indexed(chapter) == ["Brown v. Texas, 500 U.S. 901 (1991): 1", "{doe("")}: 2, 3, 4"]
      expect printed(without(without(chapter, 2), 2))[1] == "{doe(", 205")}."
    }
  }
}

test "it's no source in a sentence or a parenthesis of its own either" {
  for history in [". Cert. denied, 500 U.S. 901 (1991).", " (cert. denied, 500 U.S. 901 (1991))."] {
    notes: List<Text> = [brown, doe("") + history, "Id. at 205."]
    expect printed(traced(notes)) == notes and indexed(traced(notes))[1] == "{doe("")}: 2, 3"
  }
}

test "a citation with a name or a pinpoint, or one that's only quoted, is still a source" {
  for rest in [
    ", aff'd sub nom. Brown v. Texas, 500 U.S. 901 (1991)",
    ", aff'd, 500 U.S. 901, 903 (1991)",
    ", aff'd, 500 U.S. at 903",
    ", quoted in 500 U.S. 901 (1991)",
    ", vacated, see 500 U.S. 901 (1991)",
  ] {
    expect indexed(traced([brown, "{doe("")}{rest}."]))
      == ["Brown v. Texas, 500 U.S. 901 (1991): 1, 2", "{doe("")}: 2"]
  }

  expect indexed(traced(["18 U.S.C. § 5, superseded by 100 Stat. 7 (1986)."])).size == 2
}

test "a case keeps all the history that any of its citations gives" {
  (link, affirmed) = (" [https://perma.cc/A-1]", ", aff'd, 915 F.2d 1 (9th Cir. 1990)")
  for (first, second, both) in [
    ("", denied, denied),
    (denied, "", denied),
    (denied, link, link + denied),
    (denied, " [hereinafter Doe I]", " [hereinafter Doe I]{denied}"),
    (affirmed, denied, affirmed + denied),
    (denied, affirmed + denied, affirmed + denied),
    (link + denied, "", link + denied),
    (denied + link, "", denied + link),
  ] {
    expect indexed(traced(["{doe("")}{first}.", "{doe("")}{second}."])) == ["{doe("")}{both}: 1, 2"]
  }
}

test "an edit can correct a case's history, but leaving it out doesn't remove it" {
  chapter = traced(["{doe("")}{denied}."])
  corrected = "{doe("")}, cert. denied, 500 U.S. 910 (1991)."
  expect printed(retyped(chapter, 1, corrected)) == [corrected]
  expect printed(retyped(chapter, 1, "See {doe("")}.")) == ["See {doe("")}{denied}."]
}

test "history that stayed after shorthand isn't printed twice when that's given in full" {
  chapter = traced(["{doe("")}{denied}.", "Id. at 205{denied}."])
  expect printed(without(chapter, 1)) == ["{doe(", 205")}{denied}."]
}
