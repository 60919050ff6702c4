// Shorthand for a source that the page doesn't have is queried, and isn't given to one that it has.
import ../helpers/chapters { printed, retyped, traced }

test "a supra for words that can't be read isn't traced to another work by their author" {
  chapter = traced([
    "See 4 William Blackstone, Commentaries *223.",
    "William Blackstone, Law Tracts 5 (1762).",
    "Blackstone, supra note 1, at *224.",
  ])
  expect printed(chapter)[2] == "[query: Blackstone, supra note 1, at *224]."
}

test "a page that comes before a case begins isn't traced to it" {
  chapter = traced(["Katz v. United States, 389 U.S. 347 (1967).", "389 U.S. at 258."])
  expect printed(chapter)[1] == "[query: 389 U.S. at 258]."
}

test "a case that was cited with no name doesn't go by two" {
  chapter = traced(["12 F.3d 45 (2d Cir. 1993).", "Doe, 12 F.3d at 47.", "Roe, 12 F.3d at 900."])
  expect printed(chapter)[1..] == ["Id. at 47.", "[query: Roe, 12 F.3d at 900]."]
}

// What the notes before have, shorthand that can be traced there, and some that's for a stranger.
data Setting { notes: List<Text>, traceable: List<Text>, strange: List<Text> }

const settings: List<Setting> = [
  Setting {
    notes: ["See 4 William Blackstone, Commentaries *223.", "William Blackstone, Tracts (1762)."],
    traceable: ["Blackstone, supra note 2, at 7"],
    strange: ["Blackstone, supra note 1", "Blackstone, supra note 3", "Blackstone, op. cit., at 7"],
  },
  Setting {
    notes: ["Smith, slip op. at 4.", "Smith v. Ohio, 1 U.S. 2 (1990); Al Bo, Lies (1990)."],
    traceable: ["Smith, 1 U.S. at 7", "Smith, supra note 2, at 7", "Bo, supra note 1, at 7"],
    strange: ["Smith, supra note 1, at 7", "Smith at 7"],
  },
  Setting {
    notes: ["Katz v. Ohio, 389 U.S. 347 (1967).", "Doe v. Roe, 46 F.3d 1,200 (2d Cir. 1993)."],
    traceable: ["389 U.S. at 347", "389 U.S. at 1000", "46 F.3d at 1,201–02"],
    strange: ["389 U.S. at 346", "389 U.S. at 58–59", "46 F.3d at 999", "Robel, 389 U.S. at 350"],
  },
  Setting {
    notes: ["12 F.3d 45 (2d Cir. 1993).", "Doe, 12 F.3d at 47."],
    traceable: ["Doe, 12 F.3d at 48", "12 F.3d at 48"],
    strange: ["Roe, 12 F.3d at 48", "12 F.3d at 44"],
  },
  Setting {
    notes: ["12 F.3d 45 (2d Cir. 1993).", "Aside."],
    traceable: ["Roe, 12 F.3d at 48"],
    strange: ["Roe, 12 F.3d at 44"],
  },
]

test "shorthand is queried just if it's for a stranger, whether it's pasted or typed" {
  for setting in settings {
    for shorthand in setting.traceable + setting.strange {
      pasted = traced(setting.notes + ["Aside.", "See {shorthand}."])
      typed = retyped(traced(setting.notes + ["Aside.", "Aside."]), 4, "See {shorthand}.")
      for chapter in [pasted, typed] {
        is_queried = printed(chapter)[3] == "See [query: {shorthand}]."
        expect (shorthand, is_queried) == (shorthand, setting.strange.has(shorthand))
        expect is_queried or chapter.references().last()?.cite() is not none
      }
    }
  }
}
