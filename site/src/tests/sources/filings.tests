// A brief or a transcript is an authority of its own, and isn't its case.
import ../helpers/chapters { indexed, printed, traced, without }

const carpenter = "Carpenter v. United States, 585 U.S. 296 (2018)"

test "a brief isn't taken for its case" {
  notes: List<Text> = [
    "Brief for Petitioner at 12, {carpenter} (No. 16-402).",
    "Id. at 14.",
    "Carpenter v. United States, 585 U.S. 296, 311 (2018).",
    "Brief for Petitioner, supra note 1, at 20.",
  ]
  chapter = traced(notes)
  expect printed(chapter) == notes
  expect indexed(chapter)
    == ["{carpenter}: 3", "Brief for Petitioner, {carpenter} (No. 16-402): 1, 2, 4"]
  expect chapter.sources.map(source => source.kind.heading) == ["Other authorities", "Cases"]
  expect printed(without(chapter, 1))
    == ["Brief for Petitioner at 14, {carpenter} (No. 16-402).", notes[2], notes[3]]
}

// A filing's title, and what announces a pinpoint in it.
const titles: List<(Text, Text)> = [
  ("Brief for Petitioner", "at"),
  ("Reply Brief for Petitioner", "at"),
  ("Brief for Apple, Inc. et al. as Amici Curiae in Support of Neither Party", "at"),
  ("Transcript of Oral Argument", "at"),
  ("Complaint", "¶"),
  ("Exhibit 4", "at"),
]

// A case, and what follows it in a citation of one of its filings.
const cases: List<(Text, Text)> = [
  (carpenter, " (No. 16-402)"),
  (carpenter, " (No. 16-402), 2017 WL 3575179"),
  (
    "Students for Fair Admissions, Inc. v. Harvard Coll., 600 U.S. 181 (2023)",
    " (Nos. 20-1, 21-7)",
  ),
  ("In re Gault, 387 U.S. 1 (1967)", ""),
  ("Loper v. Raimondo, 603 U.S. ___ (2024)", " (No. 22-451)"),
  ("Doe v. Roe, No. 21-12 (D. Del. filed Jan. 5, 2021)", ""),
  ("Doe v. Roe, No. 12-3, 2015 WL 1234 (D. Del. 2015)", ""),
]

test "any filing in any case is an authority of its own, and no appearance of the case" {
  for (title, at) in titles {
    for (case, docket) in cases {
      notes: List<Text> = [
        "See {title} {at} 12, {case}{docket}.",
        "Id. {at} 14.",
        "{case}.",
        "{title}, supra note 1, {at} 20.",
      ]
      chapter = traced(notes)
      expect printed(chapter) == notes
      expect indexed(chapter).map(row => Text(row.cut_last(':').1 else "")) == [" 3", " 1, 2, 4"]
      expect indexed(chapter)[1] == "{title}, {case}{docket}: 1, 2, 4"
      expect printed(without(chapter, 1))[0] == "{title} {at} 14, {case}{docket}."
    }
  }
}

test "two filings are one source only if their titles, cases and dockets agree" {
  riley = "Riley v. California, 573 U.S. 373 (2014)"
  chapter = traced([
    "Brief for Petitioner at 1, {riley} (No. 13-132).",
    "Brief for Petitioner at 2, {riley} (No. 13-212).",
    "Brief for Respondent at 3, {riley} (No. 13-132).",
    "Brief for Petitioner at 4, {carpenter}.",
    "Brief for Petitioner at 5, Riley, 573 U.S. 373 (No. 13-132).",
    "Brief for Petitioner, {riley} (No. 13-212).",
  ])
  expect chapter.references().filter_map(it => it.cite()?.source) == [0, 1, 2, 3, 0, 1]
}

test "shorthand for the case never leads to its brief" {
  brief = "Brief for Petitioner at 12, {carpenter}."
  expect printed(traced([brief, "585 U.S. at 311.", "Carpenter, supra note 1."]))[1..]
    == ["[query: 585 U.S. at 311].", "[query: Carpenter, supra note 1]."]
  expect printed(traced(["{carpenter}.", brief, "585 U.S. at 311."]))[2]
    == "Carpenter, 585 U.S. at 311."
}

test "prose or an article's title before a case isn't a filing" {
  leads: List<Text> = [
    "In 1967,",
    "Under § 1983,",
    "For Justice Harlan,",
    "In brief,",
    "It met at 10,",
    "Compare Annual Report at 5, with",
    "See Charter art. 2, ¶ 4,",
  ]
  for lead in leads {
    expect indexed(traced(["{lead} {carpenter} was read."])) == ["{carpenter}: 1"]
  }

  motion =
    "On the Government's Motion, Carpenter v. United States, 585 U.S. 296, 311 (2018), ruled."
  expect indexed(traced([motion])) == ["{carpenter}: 1"]

  articles = traced([
    "Al Bo, Privacy at 40, Katz v. United States, 40 McGeorge L. Rev. 1 (2009).",
    "Cy Do, The Act at 50, Revisited, 12 Law & Contemp. Probs. 5 (1990).",
  ])
  expect articles.sources.map(source => source.kind) == [:article, :article]
}
