// A bracketed address after a citation is part of it.
import ../helpers/chapters { indexed, printed, traced, without }

const link = "[https://perma.cc/AB12-CD34]"

test "an archive link isn't a second source" {
  liptak =
    "Adam Liptak, Court Rules on Phones, N.Y. Times (June 22, 2018), https://example.org/a1 {link}"
  chapter = traced(["{liptak}.", "Id."])
  expect printed(chapter) == ["{liptak}.", "Id."]
  expect indexed(chapter) == ["{liptak}: 1, 2"]
  expect printed(without(chapter, 1)) == ["{liptak}."]
}

// One of each form of full citation. A link may be added where the bar is.
const citations: List<Text> = [
  "Katz v. United States, 389 U.S. 347, 351 (1967)|",
  "Doe v. Roe, No. 21-12, slip op. at 5 (D. Del. 2021)|",
  "Orin S. Kerr, The Case, 107 Mich. L. Rev. 561, 563 (2009)|",
  "Alan F. Westin, Privacy and Freedom 7 (1967)|",
  "Al Bo, Spies, Wired (May 2, 2018), https://example.org/a| [hereinafter Spies]",
  "Al Bo, Spies, Wired (May 2, 2018) [hereinafter Spies], https://example.org/a|",
  "Al Bo, Lies, N.Y. Times, May 2, 2018, at A1|",
  "Al Bo, Lies, N.Y. Times, May 2, 2018, at A1, https://example.org/a|",
  "https://example.org/a|",
  "Brief for Petitioner at 12, Katz v. United States, 389 U.S. 347 (1967) (No. 35)|",
  "The Federalist No. 10, at 5 (James Madison)|",
  "18 U.S.C. § 2703(d) (2018)|",
  "Fed. R. Evid. 702|",
]

const links: List<Text> = [" {link}", " [perma.cc/A-1]", " [http://a.org/b] [www.c.org]"]

test "a link after any citation goes wherever that goes, and changes nothing else" {
  for citation in citations {
    plain = citation.replace("|", "")
    for added in links {
      linked = citation.replace("|", added)
      chapter = traced(["{linked}.", "Id."])
      expect printed(chapter) == ["{linked}.", "Id."]
      expect printed(without(chapter, 1)) == ["{linked}."]
      expect chapter.sources.map(it => it.kind) == traced(["{plain}."]).sources.map(it => it.kind)
      expect not printed(without(traced(["{linked}.", "Id. at 99."]), 1))[0].contains("A1")

      // The same source with no link is still the same source, and doesn't lose it.
      for notes in [["{plain}.", "{linked}."], ["{linked}.", "{plain}."]] {
        expect printed(traced(notes)) == ["{linked}.", "Id."]
      }
    }
  }
}

test "a link outlasts a fuller wording of its source, and isn't lent to another section" {
  expect printed(traced([
    "Al Bo, Lies (1990) {link}.",
    "Al Bo, Lies (1990) [hereinafter Lies].",
  ]))[0] == "Al Bo, Lies (1990) [hereinafter Lies] {link}."
  expect printed(traced(["18 U.S.C. § 2703 (2018) {link}.", "Id. § 2701."]))[1]
    == "18 U.S.C. § 2701 (2018)."
}

test "a link after shorthand or a parenthesis stays where it is, and is no source" {
  notes: List<Text> = [
    "See Al Bo, Lies (1990) (last visited Jan. 5, 2021) {link}.",
    "Id. at 5 {link}.",
    "See id. at 6 {link} (Harlan, J.).",
    "Id. at 7.",
  ]
  expect printed(traced(notes)) == notes
  expect indexed(traced(notes)) == ["Al Bo, Lies (1990): 1, 2, 3, 4"]
}

test "a link doesn't hide the next source in a list" {
  chapter = traced(["Al Bo, Lies (1990).", "Compare id. {link}, with Magna Carta cl. 39.", "Id."])
  expect printed(chapter)[2] == "[query: Id.]."
}
