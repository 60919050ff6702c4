{"chapter":{"first_note":1,"sources":[{"kind":"statute","author":"","title":"42 U.S.C.","filed_in":"","volume":"","start":"§ 7411","ending":" (2018)","history":"","short_name":"","given_name":"","editor_name":""},{"kind":"statute","author":"","title":"42 U.S.C.","filed_in":"","volume":"","start":"§ 112","ending":" (2018)","history":"","short_name":"","given_name":"","editor_name":""},{"kind":"other","author":"Jane Doe","title":"Post","filed_in":"","volume":"","start":"","ending":" (Jan. 5, 2020), https://a.org/1","history":"","short_name":"Doe","given_name":"","editor_name":""},{"kind":"case","author":"","title":"Roe v. Wade","filed_in":"","volume":"410 U.S.","start":"113","ending":" (1973)","history":"","short_name":"Roe","given_name":"Roe","editor_name":""},{"kind":"case","author":"","title":"Terry v. Ohio","filed_in":"","volume":"392 U.S.","start":"1","ending":" (1968)","history":"","short_name":"Terry","given_name":"Terry","editor_name":""},{"kind":"article","author":"","title":"","filed_in":"","volume":"7 Yale L.J.","start":"5","ending":" (1990)","history":"","short_name":"","given_name":"","editor_name":""}],"pages":[{"number":1,"passages":[{"id":24,"prose":{"setting":"new_paragraph","before":"Words.","after":""},"note":{"id":0,"pasted_as":1,"references":[{"id":11,"lead":"Clean Air Act § 111(d), ","written":"42 U.S.C. § 7411(d) (2018)","target":{"source":[{"source":0,"pin":"§ 7411(d)","opinion":"majority opinion"},"in_full"]}}],"ending":"."}}]},{"number":2,"passages":[{"id":25,"prose":{"setting":"new_paragraph","before":"Words.","after":""},"note":{"id":1,"pasted_as":2,"references":[{"id":12,"lead":"","written":"Id. § 112(b)","target":{"source":[{"source":1,"pin":"§ 112(b)","opinion":"majority opinion"},"traced"]}}],"ending":"."}}]},{"number":3,"passages":[{"id":26,"prose":{"setting":"new_paragraph","before":"Words.","after":""},"note":{"id":2,"pasted_as":3,"references":[{"id":13,"lead":"","written":"Jane Doe, Post (Jan. 5, 2020), https://a.org/1","target":{"source":[{"source":2,"pin":"","opinion":"majority opinion"},"in_full"]}}],"ending":"."}}]},{"number":4,"passages":[{"id":27,"prose":{"setting":"new_paragraph","before":"Words.","after":""},"note":{"id":3,"pasted_as":4,"references":[{"id":14,"lead":"","written":"Jane Doe, Post (Jan. 5, 2020), https://a.org/2","target":{"source":[{"source":2,"pin":"","opinion":"majority opinion"},"in_full"]}}],"ending":"."}}]},{"number":5,"passages":[{"id":28,"prose":{"setting":"new_paragraph","before":"Words.","after":""},"note":{"id":4,"pasted_as":5,"references":[{"id":15,"lead":"","written":"Roe v. Wade, 410 U.S. 113, 171 (1973)","target":{"source":[{"source":3,"pin":"171","opinion":"Rehnquist, J., dissenting"},"in_full"]}}],"ending":" (Rehnquist, J., dissenting)."}}]},{"number":6,"passages":[{"id":29,"prose":{"setting":"new_paragraph","before":"Words.","after":""},"note":{"id":5,"pasted_as":6,"references":[{"id":16,"lead":"","written":"Id. at 153","target":{"source":[{"source":3,"pin":"153","opinion":"Rehnquist, J., dissenting"},"traced"]}}],"ending":" (opinion of the Court)."}}]},{"number":7,"passages":[{"id":30,"prose":{"setting":"new_paragraph","before":"Words.","after":""},"note":{"id":6,"pasted_as":7,"references":[{"id":17,"lead":"","written":"Roe, 410 U.S. at 167","target":{"source":[{"source":3,"pin":"167","opinion":"majority opinion"},"traced"]}}],"ending":" (opinion of Stewart, J.)."}}]},{"number":8,"passages":[{"id":31,"prose":{"setting":"new_paragraph","before":"Words.","after":""},"note":{"id":7,"pasted_as":8,"references":[{"id":18,"lead":"","written":"Terry v. Ohio, 392 U.S. 1, 9 (1968)","target":{"source":[{"source":4,"pin":"9","opinion":"majority opinion"},"in_full"]}},{"id":19,"lead":" (“See ","written":"Roe v. Wade, 410 U.S. 113, 154 (1973)","target":{"source":[{"source":3,"pin":"154","opinion":"majority opinion"},"in_full"]}}],"ending":". So.”)."}}]},{"number":9,"passages":[{"id":32,"prose":{"setting":"new_paragraph","before":"Words.","after":""},"note":{"id":8,"pasted_as":9,"references":[{"id":20,"lead":"","written":"Terry, 392 U.S. at 11","target":{"source":[{"source":4,"pin":"11","opinion":"majority opinion"},"traced"]}},{"id":21,"lead":" (\"That is settled. ","written":"Id. at 353","target":{"source":[{"source":4,"pin":"353","opinion":"majority opinion"},"traced"]}}],"ending":".\")."}}]},{"number":10,"passages":[{"id":33,"prose":{"setting":"new_paragraph","before":"Words.","after":""},"note":{"id":9,"pasted_as":10,"references":[{"id":22,"lead":"Al Bo, “Lies,” ","written":"7 Yale L.J. 5 (1990)","target":{"source":[{"source":5,"pin":"","opinion":"majority opinion"},"in_full"]}}],"ending":". Restatement of Torts § 6 cmt. c (1977)."}}]},{"number":11,"passages":[{"id":34,"prose":{"setting":"new_paragraph","before":"Words.","after":""},"note":{"id":10,"pasted_as":11,"references":[{"id":23,"lead":"","written":"Id.","target":{"source":[{"source":5,"pin":"","opinion":"majority opinion"},"traced"]}}],"ending":"."}}]}],"next_id":35,"writings":[],"answers":[]},"rules":{"id_word":"id","id_use":"freely","id_crosses_pages":true,"case_form":"reporter","five_note_rule":true},"counts_unread":true,"has_opinions":true}
