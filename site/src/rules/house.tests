import ./shelf { cited, in_doubt, katz, nothing_to_hide, shelf, statute, understanding, warren }

fn forms(entries: [Entry], rules: HouseRules = HouseRules {}) -> List<Form> {
  choose_forms(entries, shelf, rules).filter_map(choice => choice?.form)
}

fn full(source: SourceId, pin: Str = "") -> Form { :full(Cite { source, pin }) }

test "a source is in full, then id., then supra" {
  entries = [
    cited(1, warren, "195"),
    cited(2, warren, "195"),
    cited(3, warren, "205"),
    cited(4, katz, "351"),
    cited(5, warren, "205"),
    cited(6, katz, "361"),
  ]
  expect forms(entries) == [
    full(warren, "195"),
    :id(""),
    :id("205"),
    full(katz, "351"),
    :supra("Warren & Brandeis", 1, "205"),
    :reporter("Katz", "389 U.S.", "361"),
  ]
}

test "there's no id. after two sources, a doubt, or a note with no citation" {
  supra = Form.supra("Warren & Brandeis", 1, "")
  expect forms([cited(1, katz), cited(1, warren), cited(2, warren)]).last() == supra
  expect forms([cited(1, warren), in_doubt(1), cited(2, warren)]).last() == supra
  expect forms([cited(1, warren), cited(3, warren)]).last() == supra
}

test "a whole work isn't cited by an id. that would carry a page forward" {
  expect forms([cited(1, warren, "195"), cited(2, warren)]).last()
    == Form.supra("Warren & Brandeis", 1, "")
}

test "a supra that could mean two works gives way to the full citation" {
  entries = [cited(1, understanding), cited(1, nothing_to_hide), cited(2, understanding)]
  expect choose_forms(entries, shelf, HouseRules {})[2]
    == Choice { form: full(understanding), reason: :would_be_ambiguous }
}

test "a supra in the same note has no number" {
  expect forms([cited(1, warren), cited(1, katz), cited(1, warren, "9")]).last()
    == Form.supra("Warren & Brandeis", none, "9")
}

test "a statute is id. or in full" {
  entries = [cited(1, statute, "§ 2703"), cited(2, statute, "§ 2703(d)"), cited(4, statute)]
  expect forms(entries) == [full(statute, "§ 2703"), :id("§ 2703(d)"), full(statute)]
}

test "the five-note rule gives a case in full again, and leaves articles alone" {
  short = Form.reporter("Katz", "389 U.S.", "")
  expect forms([cited(1, katz), cited(6, katz)]).last() == short
  expect forms([cited(1, katz), cited(7, katz)]).last() == full(katz)
  expect forms([cited(1, katz), cited(5, katz), cited(10, katz)]).last() == short
  expect forms([cited(1, katz), cited(7, katz)], HouseRules { five_note_rule: false }).last()
    == short
  expect forms([cited(1, warren), cited(9, warren)]).last() is some(:supra(_, _, _))
}

test "the house may cite cases by supra" {
  expect forms([cited(1, katz), cited(3, katz, "5")], HouseRules { case_form: :supra }).last()
    == Form.supra("Katz", 1, "5")
}

test "the house may limit id." {
  entries = List.filled_by(6, i => cited(i + 1, warren, page: if i < 2 { 1 } else { 2 }))
  expect ids(entries, HouseRules {}) == "-iiiii"
  expect ids(entries, HouseRules { id_use: :three_running }) == "-iii-i"
  expect ids(entries, HouseRules { id_use: :not_at_all }) == "------"
  expect ids(entries, HouseRules { id_crosses_pages: false }) == "-i-iii"
}

fn ids(entries: [Entry], rules: HouseRules) -> Text {
  forms(entries, rules).map(form => Text(if form is :id(_) { "i" } else { "-" })).join("")
}
