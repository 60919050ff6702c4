// The first full citation in `text`, with its parts set off by bars, and the prose on either side.
fn parts(text: Str) -> Text {
  for at in 0..text.size {
    if at > 0 and text[at - 1] != ' ' { continue }
    Full { source, pin, lead, size } = find_full(text[..at], text[at..]) else continue
    fields = [source.author, source.title, source.volume, source.start, pin, source.ending]
    return "{text[..at - lead]}<{source.kind.name} {source.short_name}: {fields.join("|")}>"
      + text[at + size..]
  }

  "none"
}

test "cases" {
  expect parts("See Katz v. United States, 389 U.S. 347, 361 (1967) (Harlan, J., concurring).")
    == "See <case Katz: |Katz v. United States|389 U.S.|347|361| (1967)> (Harlan, J., concurring)."
  expect parts("Marbury v. Madison, 5 U.S. (1 Cranch) 137 (1803).")
    == "<case Marbury: |Marbury v. Madison|5 U.S. (1 Cranch)|137|| (1803)>."
  expect parts("389 U.S. 347, 351, 88 S. Ct. 507, 511 (1967).")
    == "<case : ||389 U.S.|347|351|, 88 S. Ct. 507 (1967)>."
  expect parts("Doe v. Roe, No. 12-3, 2015 WL 1234, at *3 (D. Del. Jan. 5, 2015).")
    == "<case Doe: |Doe v. Roe, No. 12-3|2015 WL|1234|*3| (D. Del. Jan. 5, 2015)>."
}

test "cases that aren't in a reporter yet" {
  expect parts("It is in Smith v. Jones, No. 21-12, slip op. at 5 (9th Cir. 2022).")
    == "It is in <case Smith: |Smith v. Jones, No. 21-12, slip op.|||5| (9th Cir. 2022)>."
  expect parts("The Court in Loper v. Raimondo, 603 U.S. ___ (2024).")
    == "The Court in <case Loper: |Loper v. Raimondo, 603 U.S. ___|||| (2024)>."
}

test "articles" {
  expect parts("Orin S. Kerr, The Case, 107 Mich. L. Rev. 561, 563 (2009) [hereinafter Case].")
    == "<article Case: Orin S. Kerr|The Case|107 Mich. L. Rev.|561|563| (2009) [hereinafter Case]>."
  expect parts("See Peter Winn, Katz v. United States revisited, 40 McGeorge L. Rev. 1 (2009).")
    == "See <article Winn: Peter Winn|Katz v. United States revisited|40 McGeorge L. Rev.|1|| (2009)>."
  expect parts("Note, Data Mining, 128 Harv. L. Rev. 691 (2014).")
    == "<article Data Mining: Note|Data Mining|128 Harv. L. Rev.|691|| (2014)>."
}

test "legislation" {
  expect parts("See Stored Communications Act, 18 U.S.C. § 2703(d) (2018).")
    == "See <statute : Stored Communications Act|18 U.S.C.||§ 2703|§ 2703(d)| (2018)>."
  expect parts("U.S. Const. amend. XIV, § 1.")
    == "<constitution : |U.S. Const.||amend. XIV|amend. XIV, § 1|>."
  expect parts("U.C.C. § 2-207.") == "<statute : |U.C.C.||§ 2-207|§ 2-207|>."
  expect parts("It is barred by Cal. Penal Code § 632.")
    == "It is barred by <statute : |Cal. Penal Code||§ 632|§ 632|>."
}

test "books and reports" {
  expect parts("As argued in Alan F. Westin, Privacy and Freedom 7, 9–10 (1967), it matters.")
    == "As argued in <book Westin: Alan F. Westin|Privacy and Freedom|||7, 9–10| (1967)>, it matters."
  expect parts("Al Bo, Spies, at xii n.3 (1990).") == "<book Bo: Al Bo|Spies|||xii n.3| (1990)>."
  expect parts("4 William Blackstone, Commentaries *169 (1769).")
    == "<book Blackstone: 4 William Blackstone|Commentaries|||*169| (1769)>."
  expect parts("Al Bo, Spies, in Essays 12, 15 (Cy Do ed., 1990).")
    == "<book Bo: Al Bo|Spies, in Essays 12|||15| (Cy Do ed., 1990)>."
  expect parts("Exec. Order No. 12,333, 46 Fed. Reg. 59,941 (1981).")
    == "<other Exec. Order No. 12,333: |Exec. Order No. 12,333|46 Fed. Reg.|59,941|| (1981)>."
  expect parts("Restatement of Torts § 652B (1977).")
    == "<other Restatement of Torts: |Restatement of Torts|||§ 652B| (1977)>."
  expect parts("Al Bo, Spies, Wired (May 2, 2018), https://example.com/a.")
    == "<other Bo: Al Bo|Spies, Wired|||| (May 2, 2018), https://example.com/a>."
}

test "a report is found in the middle of a sentence" {
  expect parts("It is doubted in Restatement (Second) of Torts (1977).")
    == "It is doubted in <other Restatement (Second) of Torts: |Restatement (Second) of Torts|||| (1977)>."
}

test "prose with numbers in it isn't a citation" {
  expect parts("It was argued in Boston, 5 March 1990.") == "none"
  expect parts("Congress then passed the Privacy Act (1974).") == "none"
  expect parts("He sued under § 1983.") == "none"
}
