// A party's name and an unsigned title keep their first words, and take none from the prose.
import ../helpers/chapters { indexed, printed, traced, without }

test "names keep their first words" {
  chapter = traced([
    "Citizens to Preserve Overton Park, Inc. v. Volpe, 401 U.S. 402, 416 (1971).",
    "Id. at 420.",
    "See Students for Fair Admissions, Inc. v. Harvard Coll., 600 U.S. 181, 213 (2023).",
    "According to Katz v. United States, 389 U.S. 347, 351 (1967), places are not the point.",
    "Court Rules on Phones, N.Y. Times (June 22, 2018), https://example.org/a1.",
  ])
  expect indexed(chapter) == [
    "Citizens to Preserve Overton Park, Inc. v. Volpe, 401 U.S. 402 (1971): 1, 2",
    "Katz v. United States, 389 U.S. 347 (1967): 4",
    "Students for Fair Admissions, Inc. v. Harvard Coll., 600 U.S. 181 (2023): 3",
    "Court Rules on Phones, N.Y. Times (June 22, 2018), https://example.org/a1: 5",
  ]
  expect printed(without(chapter, 1))[0]
    == "Citizens to Preserve Overton Park, Inc. v. Volpe, 401 U.S. 402, 420 (1971)."
}

// The citation is its own row in the table, and is whole when another note has to give it.
fn expect_whole(opening: Str, citation: Str) {
  chapter = traced(["{opening}{citation}.", "Id."])
  expect "{opening}| {indexed(chapter).join("|")}" == "{opening}| {citation}: 1, 2"
  expect printed(chapter) == ["{opening}{citation}.", "Id."]
  expect printed(without(chapter, 1)) == ["{citation}."]
}

const cases: List<Text> = [
  "Katz v. United States",
  "Citizens to Preserve Overton Park, Inc. v. Volpe",
  "Students for Fair Admissions, Inc. v. Harvard Coll.",
  "Coal. to Defend Affirmative Action v. Regents",
  "Ctr. for Biological Diversity v. Citizens for Clean Air",
  "Alliance for Justice v. Bo",
  "Justice for All v. Bo",
  "Citizens Opposed to Tolls for Trucks v. Bo",
  "Society for the Propagation of the Gospel v. New Haven",
]

const case_openings: List<Text> = [
  "",
  "See, e.g., ",
  "According to ",
  "The Court in ",
  "Prior to ",
  "Contrary to ",
  "Turning to ",
  "But for ",
  "Except for ",
  "Thus, thanks to ",
  "For Justice Harlan, ",
  "It was left to ",
  "It was left to Congress. ",
  "It is so. Pursuant to ",
]

test "any case is whole after any opening" {
  for opening in case_openings {
    for name in cases {
      for report in ["1 U.S. 2 (1990)", "603 U.S. ___ (2024)", "No. 21-12 (D. Del. 2021)"] {
        expect_whole(opening, "{name}, {report}")
        expect traced(["{opening}{name}, {report}."]).sources[0].kind == :case
      }
    }

    expect_whole(opening, "In re Application for Cell Site Data, 724 F.3d 600 (5th Cir. 2013)")
  }
}

const titles: List<Text> = [
  "Court Rules on Phones",
  "Court Rules on Cell Phones",
  "Ruling on Cell Phones",
  "Threats to Privacy",
  "Police and the Phone",
  "Phones, Police and Privacy",
]

test "any unsigned article is whole after any opening" {
  for place in ["N.Y. Times (June 22, 2018)", "Wired (May 2018), https://example.org/a1"] {
    for title in titles {
      for opening in ["", "See ", "According to ", "It was reported in "] {
        expect_whole(opening, "{title}, {place}")
      }
    }

    // These begin with words that could open a sentence.
    for title in ["Judge Blocks Phone Ban", "In Rare Move, Court Rules on Phones"] {
      for opening in ["", "See "] { expect_whole(opening, "{title}, {place}") }
    }
  }
}

test "a signed work takes no words from the prose before it" {
  for opening in ["Quoted in ", "Relying on ", "According to Professor ", "Thanks to "] {
    expect_whole(opening, "Alan F. Westin, Privacy and Freedom (1967)")
    expect_whole(opening, "Al Bo, Spies (Mark Do ed., 1990)")
    expect_whole(opening, "Westin, Privacy and Freedom (1967)")
    expect_whole(opening, "Al Bo, Spies, Wired (May 2, 2018)")
    expect_whole(opening, "Orin S. Kerr, The Case, 107 Mich. L. Rev. 561 (2009)")
  }

  expect indexed(traced(["In Al Bo, Spies, Wired (May 2, 2018), it is said."]))
    == ["Al Bo, Spies, Wired (May 2, 2018): 1"]
  expect_whole("See Justice ", "Elena Kagan, Remarks at Harvard (May 2, 2018)")
  expect_whole("Amendments to ", "Cal. Penal Code § 632")
}

test "an institution's name is whole too" {
  expect_whole("See ", "Center for Democracy & Technology, Report on Spies (2018)")
}

test "the page's own short name for such a party is whole" {
  full = "Students for Fair Admissions, Inc. v. Harvard Coll., 600 U.S. 181, 213 (2023)."
  expect printed(traced([
    full,
    "Aside.",
    full,
    "Aside.",
    "Students for Fair Admissions at 5.",
  ]))[2..]
    == [
      "Students for Fair Admissions, 600 U.S. at 213.",
      "Aside.",
      "Students for Fair Admissions, 600 U.S. at 5.",
    ]
}

test "two states' codes, and two titles of one, aren't taken for each other" {
  for (first, second) in [
    ("Va. Const. art. I", "W. Va. Const. art. I"),
    ("18 Pa. Cons. Stat. § 2501 (2020)", "42 Pa. Cons. Stat. § 2501 (2020)"),
    ("Del. Code Ann. tit. 6, § 141 (2020)", "Del. Code Ann. tit. 8, § 141 (2020)"),
  ] {
    chapter = traced(["{first}.", "{second}."])
    expect printed(chapter) == ["{first}.", "{second}."]
    expect indexed(chapter) == ["{first}: 1", "{second}: 2"]
  }
}

test "a number that begins a party's name goes with it" {
  full = "See 303 Creative LLC v. Elenis, 600 U.S. 570, 580 (2023)."
  expect printed(traced([full, full, "303 Creative, 600 U.S. at 590."]))
    == [full, "See id.", "Id. at 590."]
}

test "shorthand for one volume of a treatise isn't traced to another" {
  first = "1 Wayne R. LaFave, Search and Seizure § 2.1 (5th ed. 2012)."
  expect printed(traced([first, "See 2 LaFave, supra note 1, § 4.1."]))[1]
    == "See [query: 2 LaFave, supra note 1, § 4.1]."
  expect printed(traced([first, "See 3 id. § 5.2."]))[1] == "See [query: 3 id. § 5.2]."
  expect printed(traced([first, "See 1 LaFave, supra note 1, § 2.2."]))[1] == "See id. § 2.2."
}

// How the Bluebook cites these codes, and some parties whose names begin with a number.
const numbered: List<Text> = [
  "18 U.S.C. § 2703",
  "45 C.F.R. § 164.502",
  "U.S. Const. amend. IV",
  "N.Y. Const. art. I",
  "W. Va. Const. art. III",
  "S. Afr. Const. art. 14",
  "Ala. Code § 13A-6-2",
  "Ariz. Rev. Stat. Ann. § 13-3005",
  "Cal. Code Regs. tit. 8, § 11040",
  "Colo. Rev. Stat. § 18-9-303",
  "Conn. Gen. Stat. § 52-570d",
  "Del. Code Ann. tit. 8, § 141",
  "Fla. Stat. § 934.03",
  "735 Ill. Comp. Stat. § 2-615",
  "Me. Stat. tit. 17-A, § 511",
  "Md. Code Ann., Crim. Law § 3-902",
  "Mass. Gen. Laws ch. 272",
  "Mich. Comp. Laws § 750.539",
  "N.Y. Gen. Bus. Law § 349",
  "Okla. Stat. tit. 13, § 176.3",
  "18 Pa. Cons. Stat. § 5703",
  "11 R.I. Gen. Laws § 11-35-21",
  "28 Tex. Admin. Code § 21.1",
  "Vt. Stat. Ann. tit. 13, § 2605",
  "W. Va. Code § 62-1D-3",
  "303 Creative LLC v. Elenis, 600 U.S. 570",
  "44 Liquormart, Inc. v. Rhode Island, 517 U.S. 484",
  "14 Penn Plaza LLC v. Pyett, 556 U.S. 247",
]

test "any code or numbered party is whole after any opening, and leaves nothing behind" {
  for opening in ["", "See ", "See, e.g., ", "It is so under ", "In 1967 ", "It is so. "] {
    for citation in numbered {
      for cited in [copy citation, "{citation} (2020)"] {
        expect_whole(opening, cited)
        expect printed(traced(["{cited}.", "See {cited}."]))[1] == "See id."
      }
    }
  }
}

test "a number that belongs to the word before it stays in the prose" {
  expect_whole("Under Rule 12 ", "Smith v. Jones, 1 U.S. 2 (1990)")
  expect_whole("In ", "303 Creative LLC v. Elenis, 600 U.S. 570 (2023)")
}

expect indexed(traced(["It is so in the U.S. U.S. Const. art. I."])) == ["U.S. Const. art. I: 1"]
