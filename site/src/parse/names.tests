test "a case's name is told from the prose before it" {
  expect case_name("See, e.g., Katz v. United States") == "Katz v. United States"
  expect case_name("The Court in Katz v. United States") == "Katz v. United States"
  expect case_name("For Justice Harlan, Katz v. United States") == "Katz v. United States"
  expect case_name("It was left to Congress. Katz v. United States") == "Katz v. United States"
  expect case_name(" (quoting Katz v. United States") == "Katz v. United States"
  expect case_name(" (Katz v. United States") == "Katz v. United States"
  expect case_name("But see In re Gault") == "In re Gault"
  expect case_name("aff'd") == ""
}

test "abbreviations and company endings stay in a case's name" {
  expect case_name("as in N.Y. Times Co. v. Sullivan") == "N.Y. Times Co. v. Sullivan"
  expect heading("as in Exec. Order No. 1") == "Exec. Order No. 1"
  expect case_name("; Celotex Xyzo. Corp. v. Catrett") == "Celotex Xyzo. Corp. v. Catrett"
  expect case_name("Later, Spokeo, Inc. v. Robins") == "Spokeo, Inc. v. Robins"
  expect case_name("and eBay Inc. v. MercExchange, L.L.C.") == "eBay Inc. v. MercExchange, L.L.C."
}

test "a work is split into its authors and its title" {
  expect work("Alan F. Westin, Privacy and Freedom")
    == Work { author: "Alan F. Westin", title: "Privacy and Freedom" }
  expect work("Harlan, Orin S. Kerr, Searches, Seizures")
    == Work { author: "Orin S. Kerr", title: "Searches, Seizures" }
  expect work("Al Bo, Cy Do & Ed Fo, Torts")
    == Work { author: "Al Bo, Cy Do & Ed Fo", title: "Torts" }
  expect work("Henry M. Hart, Jr., The Aims")
    == Work { author: "Henry M. Hart, Jr.", title: "The Aims" }
  expect work("Restatement of Torts") is none
}

test "shorthand names a work by its authors' surnames" {
  expect surnames("Samuel D. Warren & Louis D. Brandeis") == "Warren & Brandeis"
  expect surnames("Henry M. Hart, Jr.") == "Hart"
  expect surnames("Al Bo, Cy Do & Ed Fo") == "Bo et al."
  expect surnames("Richard Fallon et al.") == "Fallon et al."
}

test "shorthand names a case by a party that isn't a government" {
  expect party_to_cite("Katz v. United States") == "Katz"
  expect party_to_cite("United States v. Miller") == "Miller"
  expect party_to_cite("New York v. Quarles") == "Quarles"
  expect party_to_cite("Spokeo, Inc. v. Robins") == "Spokeo"
  expect party_to_cite("In re Gault") == "Gault"
}
