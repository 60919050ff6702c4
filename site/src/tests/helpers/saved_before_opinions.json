{"chapter":{"first_note":1,"sources":[{"kind":"case","author":"","title":"Olmstead v. United States","filed_in":"","volume":"277 U.S.","start":"438","ending":" (1928)","short_name":"Olmstead","given_name":"Olmstead"},{"kind":"case","author":"","title":"Katz v. United States","filed_in":"","volume":"389 U.S.","start":"347","ending":" (1967)","short_name":"Katz","given_name":""},{"kind":"case","author":"","title":"Doe v. Roe","filed_in":"","volume":"910 F.2d","start":"200","ending":" (9th Cir. 1990)","short_name":"Doe","given_name":""},{"kind":"case","author":"","title":"","filed_in":"","volume":"500 U.S.","start":"901","ending":" (1991)","short_name":"","given_name":""},{"kind":"statute","author":"","title":"Fed. R. Evid. 702","filed_in":"","volume":"","start":"","ending":"","short_name":"","given_name":""},{"kind":"other","author":"","title":"Civil Rights Act of 1964, Pub. L. No. 88-352, § 703","filed_in":"","volume":"78 Stat.","start":"241","ending":"","short_name":"Civil Rights Act of 1964","given_name":""}],"pages":[{"number":1,"passages":[{"id":26,"prose":{"setting":"new_paragraph","before":"Words.","after":""},"note":{"id":0,"pasted_as":1,"references":[{"id":12,"lead":"","written":"Olmstead v. United States, 277 U.S. 438, 478 (1928)","target":{"source":[{"source":0,"pin":"478"},"in_full"]}}],"ending":" (Brandeis, J., dissenting)."}}]},{"number":2,"passages":[{"id":27,"prose":{"setting":"new_paragraph","before":"Words.","after":""},"note":{"id":1,"pasted_as":2,"references":[{"id":13,"lead":"","written":"Id.","target":{"source":[{"source":0,"pin":"478"},"carried"]}}],"ending":"."}}]},{"number":3,"passages":[{"id":28,"prose":{"setting":"new_paragraph","before":"Words.","after":""},"note":{"id":2,"pasted_as":3,"references":[{"id":14,"lead":"","written":"Olmstead, 277 U.S. at 466","target":{"source":[{"source":0,"pin":"466"},"traced"]}}],"ending":"."}}]},{"number":4,"passages":[{"id":29,"prose":{"setting":"new_paragraph","before":"Words.","after":""},"note":{"id":3,"pasted_as":4,"references":[{"id":15,"lead":"","written":"Id. at 464","target":{"source":[{"source":0,"pin":"464"},"traced"]}},{"id":16,"lead":"; ","written":"Katz v. United States, 389 U.S. 347 (1967)","target":{"source":[{"source":1,"pin":""},"in_full"]}}],"ending":"."}}]},{"number":5,"passages":[{"id":30,"prose":{"setting":"new_paragraph","before":"Words.","after":""},"note":{"id":4,"pasted_as":5,"references":[{"id":17,"lead":"","written":"Id. at 361","target":{"query":{"question":17,"doubt":"several_sources","pin":"361","choices":[{"source":1,"pin":""},{"source":0,"pin":"464"}]}}}],"ending":" (Harlan, J., concurring)."}}]},{"number":6,"passages":[{"id":31,"prose":{"setting":"new_paragraph","before":"Words.","after":""},"note":{"id":5,"pasted_as":6,"references":[{"id":18,"lead":"","written":"Id. at 362","target":{"query":{"question":17,"doubt":"several_sources","pin":"362","choices":[{"source":1,"pin":""},{"source":0,"pin":"464"}]}}}],"ending":"."}}]},{"number":7,"passages":[{"id":32,"prose":{"setting":"new_paragraph","before":"Words.","after":""},"note":{"id":6,"pasted_as":7,"references":[{"id":19,"lead":"","written":"Doe v. Roe, 910 F.2d 200, 204 (9th Cir. 1990)","target":{"source":[{"source":2,"pin":"204"},"in_full"]}},{"id":20,"lead":", cert. denied, ","written":"500 U.S. 901 (1991)","target":{"source":[{"source":3,"pin":""},"in_full"]}}],"ending":"."}}]},{"number":8,"passages":[{"id":33,"prose":{"setting":"new_paragraph","before":"Words.","after":""},"note":{"id":7,"pasted_as":8,"references":[{"id":21,"lead":"","written":"Fed. R. Evid. 702","target":{"source":[{"source":4,"pin":""},"in_full"]}}],"ending":"."}}]},{"number":9,"passages":[{"id":34,"prose":{"setting":"new_paragraph","before":"Words.","after":""},"note":{"id":8,"pasted_as":9,"references":[{"id":22,"lead":"","written":"Id. at 704","target":{"source":[{"source":4,"pin":"704"},"traced"]}}],"ending":"."}}]},{"number":10,"passages":[{"id":35,"prose":{"setting":"new_paragraph","before":"Words.","after":""},"note":{"id":9,"pasted_as":10,"references":[{"id":23,"lead":"","written":"Civil Rights Act of 1964, Pub. L. No. 88-352, § 703, 78 Stat. 241, 255","target":{"source":[{"source":5,"pin":"255"},"in_full"]}}],"ending":"."}}]},{"number":11,"passages":[{"id":36,"prose":{"setting":"new_paragraph","before":"Words.","after":""},"note":{"id":10,"pasted_as":11,"references":[{"id":24,"lead":"","written":"Id. § 704","target":{"source":[{"source":5,"pin":"§ 704"},"traced"]}}],"ending":"."}}]},{"number":12,"passages":[{"id":37,"prose":{"setting":"new_paragraph","before":"Words.","after":""},"note":{"id":11,"pasted_as":12,"references":[{"id":25,"lead":"See ","written":"note 2","target":"unread"}],"ending":"."}}]}],"next_id":38},"rules":{"id_word":"id","id_use":"freely","id_crosses_pages":true,"case_form":"reporter","five_note_rule":true},"counts_unread":true}
