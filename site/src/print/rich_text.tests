import ../parse/manuscript { read_manuscript }
import ../parse/tracing { trace }
import ../rules/authorities { table_of_authorities }
import ../rules/house { HouseRules }
import ./edition { typeset }

test "each note is a footnote at its call, numbered from the chapter's first" {
  chapter =
    trace(read_manuscript("[page 4]\nOne.[7] Two.[8]\n7. Katz v. Ohio, 1 U.S. 2 (1967).\n8. Id."))
  text = rich_text(typeset(chapter, HouseRules {}), table_of_authorities(chapter), chapter.sources)
  expect text.starts_with(`{\rtf1`)
    and text.contains(`\ftnstart7`)
    and text.contains(`\pgnstarts4{`)
  expect text.contains(`Two.{\super\chftn}{\footnote\pard\plain\fs20 {\super\chftn} {\i Id.}}\par`)
  expect text.contains(`{\i Katz v. Ohio}, 1 U.S. 2 (1967)\tab 4\par`)
  expect text.count(`{`) == text.count(`}`)
}

expect escaped(`{a\b} § 😀`) == `\{a\\b\} \u167? \u-10179?\u-8704?`
