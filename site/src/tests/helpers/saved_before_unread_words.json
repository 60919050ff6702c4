{"chapter":{"first_note":1,"sources":[{"kind":"case","author":"","title":"Terry v. Ohio","volume":"392 U.S.","start":"1","ending":" (1968)","short_name":"Terry"},{"kind":"case","author":"","title":"Mapp v. Ohio","volume":"367 U.S.","start":"643","ending":" (1961)","short_name":"Mapp"}],"pages":[{"number":1,"passages":[{"id":12,"prose":{"setting":"run_on","before":"","after":""},"note":{"id":0,"pasted_as":1,"references":[{"id":6,"lead":"","written":"Terry v. Ohio, 392 U.S. 1, 21 (1968)","target":{"source":[{"source":0,"pin":"21"},"in_full"]}}],"ending":"; Magna Carta cl. 39."}},{"id":13,"prose":{"setting":"run_on","before":"","after":""},"note":{"id":1,"pasted_as":2,"references":[{"id":7,"lead":"","written":"Id. at 5","target":{"source":[{"source":0,"pin":"5"},"traced"]}}],"ending":"."}},{"id":14,"prose":{"setting":"run_on","before":"","after":""},"note":{"id":2,"pasted_as":3,"references":[{"id":8,"lead":"","written":"Id.","target":{"source":[{"source":0,"pin":"5"},"carried"]}}],"ending":"."}},{"id":15,"prose":{"setting":"run_on","before":"","after":""},"note":{"id":3,"pasted_as":4,"references":[{"id":9,"lead":"","written":"Mapp v. Ohio, 367 U.S. 643 (1961)","target":{"source":[{"source":1,"pin":""},"in_full"]}}],"ending":". See also U.N. Charter."}},{"id":16,"prose":{"setting":"run_on","before":"","after":""},"note":{"id":4,"pasted_as":5,"references":[{"id":10,"lead":"","written":"Mapp, 367 U.S. at 655","target":{"source":[{"source":1,"pin":"655"},"traced"]}}],"ending":"."}},{"id":17,"prose":{"setting":"run_on","before":"","after":""},"note":{"id":5,"pasted_as":6,"references":[{"id":11,"lead":"","written":"Id. at 660","target":{"source":[{"source":1,"pin":"660"},"traced"]}}],"ending":"."}}]}],"next_id":18},"rules":{"id_word":"id","id_use":"freely","id_crosses_pages":true,"case_form":"reporter","five_note_rule":true}}
