// Shorthand for a source that the page doesn't have is queried, and isn't given to one that it has.
import ./chapters { printed, traced }

test "a supra for words that can't be read isn't traced to another work by their author" {
  chapter = traced([
    "See 4 William Blackstone, Commentaries *223.",
    "William Blackstone, Law Tracts 5 (1762).",
    "Blackstone, supra note 1, at *224.",
  ])
  expect printed(chapter)[2] == "[query: Blackstone, supra note 1, at *224]."
}

test "a page that comes before a case begins isn't traced to it" {
  chapter = traced(["Katz v. United States, 389 U.S. 347 (1967).", "389 U.S. at 258."])
  expect printed(chapter)[1] == "[query: 389 U.S. at 258]."
}

test "a case that was cited with no name doesn't go by two" {
  chapter = traced(["12 F.3d 45 (2d Cir. 1993).", "Doe, 12 F.3d at 47.", "Roe, 12 F.3d at 900."])
  expect printed(chapter)[1..] == ["Id. at 47.", "[query: Roe, 12 F.3d at 900]."]
}
