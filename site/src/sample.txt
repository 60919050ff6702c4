[page 41]

# The Right to Be Let Alone

Privacy came into American law by way of a complaint about the newspapers. Two Boston lawyers warned that new devices threatened to proclaim from the house-tops what was whispered in the closet.[1] They took their name for the right from a treatise on torts.[2] What it protected, they said, was not property but an “inviolate personality.”[3]

The Constitution was slower to listen. Its text secures “persons, houses, papers, and effects.”[4] In 1928 the Court found that a wiretap touched none of them.[5] One of the two Boston lawyers was by then on the bench, and he dissented.[6]

1. Samuel D. Warren & Louis D. Brandeis, The Right to Privacy, 4 Harv. L. Rev. 193, 195 (1890).
2. Id.
3. Id. at 205.
4. U.S. Const. amend. IV.
5. Olmstead v. United States, 277 U.S. 438, 464 (1928) (“There was no searching. There was no seizure.”).
6. Id. at 478 (Brandeis, J., dissenting); see also Warren & Brandeis, supra note 1, at 193.

[page 42]

It took four decades, and a telephone booth in Los Angeles, for the dissent to prevail. The Fourth Amendment, the Court now said, “protects people, not places.”[7] The test that lasted came from a concurrence, and asked what society is prepared to recognize as reasonable.[8] In the same year, privacy was defined afresh as the claim to decide for oneself what others are told.[9]

What has been told to a bank or a telephone company, however, was soon held to be private no longer.[10] The dissenters answered that privacy is not a thing “possessed absolutely or not at all.”[11]

7. Katz v. United States, 389 U.S. 347, 351 (1967). On the earlier rule, see supra notes 5–6.
8. Katz, 389 U.S. at 361 (Harlan, J., concurring).
9. Alan F. Westin, Privacy and Freedom 7 (1967).
10. United States v. Miller, 425 U.S. 435, 443 (1976); Smith v. Maryland, 442 U.S. 735, 743–44 (1979).
11. Id. at 749 (Marshall, J., dissenting).

[page 43]

Congress filled part of the gap, and let the government have stored records on less than probable cause.[12] The doctrine became the rule that scholars love to hate.[13] It has never lacked an able defender.[14]

The mobile telephone at last forced a limit, since a record of its movements opens a window onto a person’s life.[15] The Court called its decision a narrow one.[16]

12. 18 U.S.C. § 2703(d) (2018).
13. Orin S. Kerr, The Case for the Third-Party Doctrine, 107 Mich. L. Rev. 561, 563 (2009).
14. See id. at 564. But cf. Westin, supra note 7, at 7.
15. Carpenter v. United States, 585 U.S. 296, 311 (2018).
16. Carpenter, 585 U.S. at 316.

[page 44]

The argument thus ends where it began, with a new device and an old fear. Brandeis had foreseen that the progress of science would not stop with wiretapping.[17] The Court now quotes him with approval.[18] The common law, as he and Warren put it, “in its eternal youth, grows to meet the demands of society.”[19]

17. Olmstead, 277 U.S. at 474 (Brandeis, J., dissenting).
18. Carpenter, 585 U.S. at 320; cf. Katz v. United States, 389 U.S. 347, 352 (1967).
19. Warren & Brandeis, supra note 1, at 193.
