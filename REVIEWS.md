# Reviews

## 2027-01-09, at 20dcfad

I read the rules, the tracer and the printing, and tried about 100 small chapters of law-review notes
with moves, removals, edits, merges and kept forms. I added a sentence to one note in each of 1,500
shuffled chapters, and compared the rest. On the page I tried Undo after a fresh paste, a reload, two
tabs, full storage and 150 random steps. A chapter of 2,000 notes was timed outside the browser only.

No proved rule failed, nothing panicked, and no saved work was lost. The bugs are in how text is read
and worded. Each was seen on the page, under the default house rules, with note 1 on page 1 and so on.
None brings a query. Where the words change it's listed as a repair, among the right ones.

### Bugs, worst first

**1. Two web sources become one, and the second's address is lost.**

    1. Jane Doe (@jdoe), Twitter (Jan. 5, 2020), https://twitter.com/jdoe/status/111.
    2. Jane Doe (@jdoe), Twitter (Jan. 5, 2020), https://twitter.com/jdoe/status/222.

These are two posts, so each should be in full, with its own row. Note 2 prints "Id.", and the one row
gives …/111 for pages 1 and 2. Keep the author's form, and note 2 prints in full with …/111. Type
…/222 back into it, and note 1 changes to …/222.

**2. The page credits the wrong judge, in a parenthesis of its own.**

    1. Roe v. Wade, 410 U.S. 113, 171 (1973) (Rehnquist, J., dissenting).
    2. Id. at 153 (opinion of the Court).
    3. Id. at 154.

Notes 2 and 3 cite the Court, as the author says. Remove note 1, and the next prints "Roe v. Wade, 410
U.S. 113, 153 (1973) (Rehnquist, J., dissenting) (opinion of the Court)." Remove that too, and the last
prints "… 154 (1973) (Rehnquist, J., dissenting)." It needs no move, either. After a citation of a
dissent in NFIB, "NFIB, 567 U.S. at 561 (opinion of Roberts, C.J.)" prints as "Id. at 561 (majority
opinion) (opinion of Roberts, C.J.)". README.md says that such a parenthesis isn't read, but not that
the page will contradict it.

**3. A pinpoint to a table loses the date, and one to an appendix gains a page.**

    1. Charles A. Reich, The New Property, 73 Yale L.J. 733, 740 tbl.2 (1964).
    2. Id. at 741.

The row should end "(1964)", and has no date. Remove note 1, and the first appearance is "Charles A.
Reich, The New Property, 73 Yale L.J. 733, 741.", which isn't in full.

With "740 (1964)" in note 1 and "Id. app. A, at 790." as note 2, remove note 1. The author cited page
790 alone, but it prints "… 733, 740 (1964) app. A, at 790."

**4. The word "id" at the end of a sentence is taken for a citation.**

    1. Crawford v. Marion County Election Board, 553 U.S. 181, 185 (2008).
    2. Freud set the ego against an unruly id. Few now agree.

Note 2 cites nothing, but Crawford is indexed on page 2. Remove note 1, and it prints "Freud set the
ego against an unruly Crawford v. Marion County Election Board, 553 U.S. 181, 185 (2008). Few now
agree."

**5. Repairs change a quotation, and break the sentence around a citation.** Note 1 is "Katz v. United
States, 389 U.S. 347, 351 (1967)." Each of these should keep its sense. Keeping the author's form is
offered, but she has to notice first.

| Pasted | Printed | What's wrong |
|-|-|-|
| 2. Terry v. Ohio, 392 U.S. 1, 9 (1968) (“We held so in Katz v. United States, 389 U.S. 347, 351 (1967), last Term.”). | … (“We held so in Katz, 389 U.S. at 351, last Term.”). | The quoted words are altered. |
| 2. In Katz v. United States, 389 U.S. 347, 352 (1967), the Court said so. | In id. at 352, the Court said so. | The sentence has lost the case's name. |
| 3. See Katz, supra note 1 and accompanying text. (Note 2 cites Terry.) | See Katz, 389 U.S. 347 and accompanying text. | There's no note for the text to accompany. |

**6. A case's later history prints twice.**

    1. Smith v. Jones, 100 F.3d 1, 5 (2d Cir. 1996), cert. denied, 520 U.S. 10 (1997).
    2. Smith v. Jones, 100 F.3d 1, 9 (2d Cir. 1996) (Lee, J., dissenting), cert. denied, 520 U.S. 10 (1997).

Keep note 2's form, or remove note 1. It should print as pasted, with its history once. It prints "…
(2d Cir. 1996), cert. denied, 520 U.S. 10 (1997) (Lee, J., dissenting), cert. denied, 520 U.S. 10
(1997)."

**7. A report's usual short form is a second authority.**

    1. H.R. Rep. No. 99-647, at 18 (1986).
    2. Terry v. Ohio, 392 U.S. 1, 21 (1968).
    3. H.R. Rep. No. 99-647, at 20.

There should be one row, with pages 1 and 3. There are two, with a page each. Remove note 1, and the
report's first appearance stays short, with no date. No repair is listed.

**8. An edit changes what an untouched reference means.**

    1. Alan Westin, Privacy and Freedom 7 (1967).
    2. Westin, supra note 1, at 9.
    3. See Westin, supra notes 1–2.

Remove note 1, and the last reads "See Westin, supra note 1." Add " It is so." to it. README.md says
that a citation which an edit leaves alone keeps its meaning. But this one turns from a reference to a
note into one to the book, and Westin's pages go from "2" to "2, 3".

### For the owner to decide

README.md names each of these gaps, and each can hurt. Unless it says otherwise, note 1 is Katz, as above.

- **A concurrence becomes the Court's.** Notes 2 and 3 are "Id. at 361 (emphasis added) (Harlan, J.,
  concurring)." and "Id. at 362." Remove note 2, and "Id. at 362." follows the Court's opinion, with no
  query or repair. So it does after "(Harlan, J.)".
- **An id. passes over a source in prose.** In "Katz, 389 U.S. at 352. The point goes back to Magna
  Carta cl. 39, which says so. Id. at 5.", the id. is traced to Katz, and nothing is listed as unread.
- **A citation can be in no list at all.** "Fed. R. Civ. P. 23 advisory committee's note to 1966
  amendment." and "Alan Westin, Privacy and Freedom 7 tbl.2 (1967)." are neither indexed nor unread.
- **Words are lost at a name's edge.** "Consider Katz v. United States, …" loses "Consider" when it's
  shortened. "Parents Involved in Community Schools v. …" is indexed as "Community Schools v. …", and
  prints so once its first note is removed.
- **A reference to a note goes stale.** "As note 2 shows" keeps its number when note 1 is removed, and
  isn't flagged.
- **"m²" takes note 2.** In "40 m² in all.[1] It was sold.[2]", the two notes change places and the "²"
  goes. The only warning is that "[2]" has no note.
- **History after "(en banc)" goes with its note.** Remove "Smith v. Jones, 100 F.3d 1, 5 (2d Cir. 1996)
  (en banc), cert. denied, …", and the id. after it is given in full with neither.
- **A kept id. to another section of a code is never used.** After "18 U.S.C. § 2703 (2018)", "Id.
  § 2701(a)" has the button, but stays in full, though the page itself traced it.
- **A fresh paste and then a reload lose the old chapter for good.** The paste says that it replaces the
  chapter, and Undo works until the reload.

## 2027-01-09, at f76df72

A second look at the same code, where the review above didn't go. I tried about 230 small chapters: real
names of cases and books, acts and codes, the layout of a paste, edits to a full citation, answers,
marks and merges. On the built page in Chromium I tried double clicks, printing in dark mode, pasting
the clean copy back, and a chapter of 2,000 notes, which took 2 s to trace and 0.4 s for a move. I
looked at the table and the marking dialog at a phone's width. I didn't try touch, and had nothing to
open the Word download with.

No proved rule failed, and nothing panicked. Each bug below was seen on the built page, under the
default house rules, with note 1 on page 1 and so on. None brings a query or is listed as unread.

### Bugs, worst first

**1. An id. to an act's section becomes a different law.**

    1. Clean Air Act § 111(d), 42 U.S.C. § 7411(d) (2018).
    2. Id. § 112(b), 42 U.S.C. § 7412(b).

Note 2 cites § 112 of the act, which is § 7412 of the code, as it says. With no move, it prints "42
U.S.C. § 112(b) (2018), 42 U.S.C. § 7412(b)." The table gains a row for "42 U.S.C. § 112 (2018)", which
the author never cited. With only "Id. § 112(b)." as note 2, which should be the act's or be queried,
it prints "42 U.S.C. § 112(b) (2018)." and nothing is left to show the mistake.

**2. A number that ends a title is taken for a page, and the title loses it.**

    1. Morton J. Horwitz, The Transformation of American Law, 1780–1860 (1977).
    2. Id. at 12.

The years are part of the title. Note 1 loses its comma at once, and the row is "… The Transformation
of American Law (1977)". Remove note 1, and the next prints "… American Law 12 (1977)." "George Orwell,
1984 (1949)" is indexed as "George Orwell (1949)", and its id. then prints "George Orwell 12 (1949)."
Marking all of those words doesn't mend it, since "1984" stays the pinpoint.

**3. Part of a name is missing from the table, and from a later first appearance.** Each of these is
note 1, and should be whole in its row. An id. in note 2 takes the row's wording once note 1 is removed.
README.md warns that capitals can mislead, but these have their usual ones.

| Pasted | Its row |
|-|-|
| Safford Unified School District No. 1 v. Redding, 557 U.S. 364, 370 (2009). | v. Redding, 557 U.S. 364 (2009) |
| Samuel D. Warren and Louis D. Brandeis, The Right to Privacy, 4 Harv. L. Rev. 193, 195 (1890). | Louis D. Brandeis, The Right to Privacy, … |
| Youngstown Sheet and Tube Co. v. Sawyer, 343 U.S. 579, 585 (1952). | Tube Co. v. Sawyer, … |
| Merrill Lynch, Pierce, Fenner & Smith Inc. v. Dabit, 547 U.S. 71, 78 (2006). | Fenner & Smith Inc. v. Dabit, … |

**4. A case in California's style loses its reporter.**

    1. People v. Smith (1990) 50 Cal.3d 100, 105.
    2. Id. at p. 106.

It should be read whole, or be listed as unread. The row is "People v. Smith (1990)". Remove note 1,
and the first appearance is "People v. Smith 106 (1990).", which isn't in full and can't be looked up.

**5. A double click on "Remove note 2" deletes the author's sentence too.** On the sample, double-click
that button. Only the note should go. The passage's words go with it, since the button under the
pointer has become the one that removes those. The toast only says "Passage removed. No citation had
to change." Pressing Enter twice does the same in the simulated browser. Undo works until a reload.

**6. A citation of a code is given another's edition, or another act's name.**

    1. 18 U.S.C. § 2703(a), (d) (2018).
    2. Terry v. Ohio, 392 U.S. 1, 21 (1968).
    3. 18 U.S.C. § 2703(b) (2012).

README.md says that each edition is an authority, and that no other's is printed. Note 1 prints "18
U.S.C. § 2703(a) (2012), (d) (2018).", and the only row is the 2012 edition's, with pages 1 and 3.

With "Wiretap Act, 18 U.S.C. § 2510 (2018)." as note 1, and "Electronic Communications Privacy Act of
1986, 18 U.S.C. § 2510(4) (2018)." as note 3, note 3 prints "Wiretap Act, 18 U.S.C. § 2510(4) (2018)."
It still does once note 1 is removed, when no note that the author wrote names that act.

**7. An id. to another amendment is indexed under the one before.**

    1. U.S. Const. amend. IV.
    2. Id. Amend. V.

Page 2 relies on the Fifth Amendment. With that capital A, the table lists it under the Fourth, and has
no row for the Fifth. No repair is listed. Remove note 1, and it prints "U.S. Const. amend. IV. Amend.
V." Likewise "Id. at (d)." after "18 U.S.C. § 2703(c)(1) (2018)." comes to print "18 U.S.C. § 2703(c)(1)
(2018) at (d)." These are akin to bug 3 of the first review.

**8. A page's first note is taken for text, if no blank line is above it.**

    [page 41]
    One.¹
    1. Katz v. United States, 389 U.S. 347, 351 (1967).
    [page 42]
    Two.²
    2. Terry v. Ohio, 392 U.S. 1, 21 (1968).

This follows the dialog's guide, and both notes should be read. Note 1 is, but page 42's text becomes
"Two.² 2. Terry v. Ohio, …", and Terry isn't indexed. The same happens with "[2]" if the page's text
ends in the middle of a sentence. The dialog does warn, but says that the call "has no note".

**9. A range of pages that's broken over two lines is cut in two.** Text from a printed page often is.

    1. Terry v. Ohio, 392 U.S. 1, 21–
    22 (1968).

It should be pages 21–22. It prints "21– 22", and the row has no date. After Katz, an "Id. at 352–" with
"53." on the next line prints "… 347, 352 (1967)– 53." once Katz's note is removed. There's no warning.

**10. Shorthand with no comma gets its name twice.** After Reich's article in note 1 and Terry in note 2,
"See Reich supra note 1, at 741." prints "See Reich Reich, supra note 1, at 741." So "See Katz 389 U.S.
at 352." prints "See Katz Katz, 389 U.S. at 352." Each should have the name once. The list of repairs
leaves out the first name, so the repair looks right there, and it has no button to turn it down.

**11. An edit that deletes a "hereinafter" or an act's name is undone.** Paste "Alan Westin, Privacy and
Freedom 7 (1967) [hereinafter Freedom].", delete the bracket, and save. The toast says "Passage saved",
and the bracket is still there, now as a repair. So is "Wiretap Act, " if it's deleted from the note in
bug 6. README.md says this of a link, an edition and a docket, but not of these.

### For the owner to decide

README.md names or implies each of these, and each can hurt.

- **An overruled case comes to look like good law.** Note 1 is "Roe v. Wade, 410 U.S. 113, 153 (1973),
  overruled by Dobbs v. Jackson Women's Health Org., 597 U.S. 215 (2022).", and note 3 is "Roe, 410 U.S.
  at 154." History that has a name isn't the case's. So the row never has it, and once note 1 is removed,
  Roe is given in full with none. So it is with "rev'd sub nom."
- **A supra to a note outside the chapter goes to any source of that name.** With "Smith v. Maryland,
  442 U.S. 735, 740 (1979)" in note 1 of three, "Smith, supra note 40, at 13" prints "Smith, 442 U.S. at
  13" and is indexed, with no query. There's no note 40, and the case begins at 735.
- **Mending a typo in a book's title makes the typo print again.** Correct "Privacy and Fredom" in note
  1, and the "Id. at 9." after it becomes "Alan Westin, Privacy and Fredom 9 (1967).", with its own row.
- **Later history can't be deleted.** Take ", cert. denied, 520 U.S. 10 (1997)" out of the only note that
  has it, and it's put back.
- **A note that runs over to the next page is cut.** Its second half becomes a paragraph of the
  chapter's text. If that half cites nothing, there's no warning.
- **A bracketed number in a quotation takes a note.** “It must show [2] breach” on page 41 loses its "[2]"
  and takes note 2 from page 42, so that note's sources are indexed on 41. The only warning is that the
  real call has no note. This is akin to "m²", above.
- **"[Page 42]" at the start of a paragraph is ignored with no warning,** though "[page 42]" there brings
  one. That page's sources are indexed on page 41.
