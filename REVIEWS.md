# Reviews

## 2027-01-09, at 20dcfad

I read the rules, the tracer and the printing, and tried about 100 small chapters of law-review notes
with moves, removals, edits, merges and kept forms. I added a sentence to one note in each of 1,500
shuffled chapters, and compared the rest. On the page I tried Undo after a fresh paste, a reload, two
tabs, full storage and 150 random steps. A chapter of 2,000 notes was timed outside the browser only.

No proved rule failed, nothing panicked, and no saved work was lost. The bugs are in how text is read
and worded. Each was seen on the page, under the default house rules, with note 1 on page 1 and so on.
None brings a query. Where the words change it's listed as a repair, among the right ones.

### Bugs, worst first

**1. Two web sources become one, and the second's address is lost.**

    1. Jane Doe (@jdoe), Twitter (Jan. 5, 2020), https://twitter.com/jdoe/status/111.
    2. Jane Doe (@jdoe), Twitter (Jan. 5, 2020), https://twitter.com/jdoe/status/222.

These are two posts, so each should be in full, with its own row. Note 2 prints "Id.", and the one row
gives …/111 for pages 1 and 2. Keep the author's form, and note 2 prints in full with …/111. Type
…/222 back into it, and note 1 changes to …/222.

**2. The page credits the wrong judge, in a parenthesis of its own.**

    1. Roe v. Wade, 410 U.S. 113, 171 (1973) (Rehnquist, J., dissenting).
    2. Id. at 153 (opinion of the Court).
    3. Id. at 154.

Notes 2 and 3 cite the Court, as the author says. Remove note 1, and the next prints "Roe v. Wade, 410
U.S. 113, 153 (1973) (Rehnquist, J., dissenting) (opinion of the Court)." Remove that too, and the last
prints "… 154 (1973) (Rehnquist, J., dissenting)." It needs no move, either. After a citation of a
dissent in NFIB, "NFIB, 567 U.S. at 561 (opinion of Roberts, C.J.)" prints as "Id. at 561 (majority
opinion) (opinion of Roberts, C.J.)". README.md says that such a parenthesis isn't read, but not that
the page will contradict it.

**3. A pinpoint to a table loses the date, and one to an appendix gains a page.**

    1. Charles A. Reich, The New Property, 73 Yale L.J. 733, 740 tbl.2 (1964).
    2. Id. at 741.

The row should end "(1964)", and has no date. Remove note 1, and the first appearance is "Charles A.
Reich, The New Property, 73 Yale L.J. 733, 741.", which isn't in full.

With "740 (1964)" in note 1 and "Id. app. A, at 790." as note 2, remove note 1. The author cited page
790 alone, but it prints "… 733, 740 (1964) app. A, at 790."

**4. The word "id" at the end of a sentence is taken for a citation.**

    1. Crawford v. Marion County Election Board, 553 U.S. 181, 185 (2008).
    2. Freud set the ego against an unruly id. Few now agree.

Note 2 cites nothing, but Crawford is indexed on page 2. Remove note 1, and it prints "Freud set the
ego against an unruly Crawford v. Marion County Election Board, 553 U.S. 181, 185 (2008). Few now
agree."

**5. Repairs change a quotation, and break the sentence around a citation.** Note 1 is "Katz v. United
States, 389 U.S. 347, 351 (1967)." Each of these should keep its sense. Keeping the author's form is
offered, but she has to notice first.

| Pasted | Printed | What's wrong |
|-|-|-|
| 2. Terry v. Ohio, 392 U.S. 1, 9 (1968) (“We held so in Katz v. United States, 389 U.S. 347, 351 (1967), last Term.”). | … (“We held so in Katz, 389 U.S. at 351, last Term.”). | The quoted words are altered. |
| 2. In Katz v. United States, 389 U.S. 347, 352 (1967), the Court said so. | In id. at 352, the Court said so. | The sentence has lost the case's name. |
| 3. See Katz, supra note 1 and accompanying text. (Note 2 cites Terry.) | See Katz, 389 U.S. 347 and accompanying text. | There's no note for the text to accompany. |

**6. A case's later history prints twice.**

    1. Smith v. Jones, 100 F.3d 1, 5 (2d Cir. 1996), cert. denied, 520 U.S. 10 (1997).
    2. Smith v. Jones, 100 F.3d 1, 9 (2d Cir. 1996) (Lee, J., dissenting), cert. denied, 520 U.S. 10 (1997).

Keep note 2's form, or remove note 1. It should print as pasted, with its history once. It prints "…
(2d Cir. 1996), cert. denied, 520 U.S. 10 (1997) (Lee, J., dissenting), cert. denied, 520 U.S. 10
(1997)."

**7. A report's usual short form is a second authority.**

    1. H.R. Rep. No. 99-647, at 18 (1986).
    2. Terry v. Ohio, 392 U.S. 1, 21 (1968).
    3. H.R. Rep. No. 99-647, at 20.

There should be one row, with pages 1 and 3. There are two, with a page each. Remove note 1, and the
report's first appearance stays short, with no date. No repair is listed.

**8. An edit changes what an untouched reference means.**

    1. Alan Westin, Privacy and Freedom 7 (1967).
    2. Westin, supra note 1, at 9.
    3. See Westin, supra notes 1–2.

Remove note 1, and the last reads "See Westin, supra note 1." Add " It is so." to it. README.md says
that a citation which an edit leaves alone keeps its meaning. But this one turns from a reference to a
note into one to the book, and Westin's pages go from "2" to "2, 3".

### For the owner to decide

README.md names each of these gaps, and each can hurt. Unless it says otherwise, note 1 is Katz, as above.

- **A concurrence becomes the Court's.** Notes 2 and 3 are "Id. at 361 (emphasis added) (Harlan, J.,
  concurring)." and "Id. at 362." Remove note 2, and "Id. at 362." follows the Court's opinion, with no
  query or repair. So it does after "(Harlan, J.)".
- **An id. passes over a source in prose.** In "Katz, 389 U.S. at 352. The point goes back to Magna
  Carta cl. 39, which says so. Id. at 5.", the id. is traced to Katz, and nothing is listed as unread.
- **A citation can be in no list at all.** "Fed. R. Civ. P. 23 advisory committee's note to 1966
  amendment." and "Alan Westin, Privacy and Freedom 7 tbl.2 (1967)." are neither indexed nor unread.
- **Words are lost at a name's edge.** "Consider Katz v. United States, …" loses "Consider" when it's
  shortened. "Parents Involved in Community Schools v. …" is indexed as "Community Schools v. …", and
  prints so once its first note is removed.
- **A reference to a note goes stale.** "As note 2 shows" keeps its number when note 1 is removed, and
  isn't flagged.
- **"m²" takes note 2.** In "40 m² in all.[1] It was sold.[2]", the two notes change places and the "²"
  goes. The only warning is that "[2]" has no note.
- **History after "(en banc)" goes with its note.** Remove "Smith v. Jones, 100 F.3d 1, 5 (2d Cir. 1996)
  (en banc), cert. denied, …", and the id. after it is given in full with neither.
- **A kept id. to another section of a code is never used.** After "18 U.S.C. § 2703 (2018)", "Id.
  § 2701(a)" has the button, but stays in full, though the page itself traced it.
- **A fresh paste and then a reload lose the old chapter for good.** The paste says that it replaces the
  chapter, and Undo works until the reload.
