fn pin_of(text: Str) -> (Text, Text) {
  var cursor = Cursor { rest: text }
  pin = cursor.short_pin()
  (pin, cursor.rest)
}

test "a pinpoint to pages stops before the prose" {
  expect pin_of(" at 351. Then") == ("351", ". Then")
  expect pin_of(", at 743–44, 749 n.3 (same)") == ("743–44, 749 n.3", " (same)")
  expect pin_of(", pp. xii-xiv;") == ("xii-xiv", ";")
  expect pin_of(" at *3, and") == ("*3", ", and")
  expect pin_of(", 45.") == ("45", ".")
}

test "another citation's volume isn't a page" {
  expect pin_of(" at 351, 88 S. Ct. at 511") == ("351", ", 88 S. Ct. at 511")
  expect pin_of(", 42 U.S.C. § 1983") == ("", ", 42 U.S.C. § 1983")
}

test "prose isn't a pinpoint" {
  expect pin_of(" at various places") == ("", " at various places")
  expect pin_of(" 12 states agree.") == ("", " 12 states agree.")
}

test "a section keeps its subdivisions, but not the sentence's period" {
  expect pin_of(" §2703(d)(1).") == ("§ 2703(d)(1)", ".")
  expect pin_of(" § 1604.11.") == ("§ 1604.11", ".")
  expect pin_of(" §§ 2701–2712, 3121 (2018)") == ("§§ 2701–2712, 3121", " (2018)")
  expect pin_of(" art. I, § 8, cl. 3)") == ("art. I, § 8, cl. 3", ")")
}

test "a date is a parenthesis that ends with a year" {
  var dated = Cursor { rest: " (2d Cir. 1990) (same)" }
  expect dated.date() == " (2d Cir. 1990)" and dated.date() is none
  var aside = Cursor { rest: " (repealed in 1990)" }
  expect aside.date() is none
}

test "a volume runs up to its page" {
  for volume in ["389 U.S.", "5 U.S. (1 Cranch)", "12 F. Supp. 2d", "3 J.L. & Econ."] {
    text = "{volume} 137 (1803)"
    var cursor = Cursor { rest: text }
    expect cursor.volume() == volume
  }
}
