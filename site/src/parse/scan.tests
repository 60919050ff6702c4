const known: List<Source> = [
  Source { kind: :book, author: "Al Bo", title: "Spies at Home", short_name: "Bo" },
  Source { kind: :other, title: "Report on Spies", short_name: "Report on Spies" },
]

// The note, with a summary of each mention in its place.
fn marked(text: Str) -> Text {
  var out = "", done = 0
  for found in scan(text, known) {
    out.add("{text[done..found.from]}<{summary(found.mention)}>")
    done = found.to
  }

  out + text[done..]
}

fn summary(mention: Mention) -> Text {
  match mention {
    :full(source, pin) => "{source.kind.name} {source.heading()}|{pin}"
    :short(:id(pin)) => "id {pin}"
    :short(:supra(name, note, pin)) => "supra {name}|{note else 0}|{pin}"
    :short(:reporter(name, volume, pin)) => "reporter {name}|{volume}|{pin}"
    :short(:full(_)) => panic("a full citation isn't shorthand")
    :notes(numbers) => "notes {numbers.map(n => "{n}").join(",")}"
    :queried(pin) => "queried {pin}"
    :unread => "unread"
  }
}

test "id." {
  expect marked("Id. at 5; see also id. § 3(a).") == "<id 5>; see also <id § 3(a)>."
  expect marked("Ibid., p. 7.") == "<id 7>."
  expect marked("Id. (emphasis added).") == "<id > (emphasis added)."
  expect marked("Freud wrote of the id. Idaho did not.") == "Freud wrote of the id. Idaho did not."
}

test "a bare id. leaves its period to the sentence that it ends" {
  expect marked("Id.") == "<id >."
  expect marked("See id. The Court agreed.") == "See <id >. The Court agreed."
}

test "supra" {
  expect marked("See Bo, supra note 3, at 12.") == "See <supra Bo|3|12>."
  expect marked("Relying on Bo, supra, it held so.") == "Relying on <supra Bo|0|>, it held so."
  expect marked("Bo, Spies at Home, supra note 3.") == "<supra Bo, Spies at Home|3|>."
  expect marked("Report on Spies, op. cit., p. 4.") == "<supra Report on Spies|0|4>."
  expect marked("Supra note 3, at 9.") == "<supra |3|9>."
}

test "an unknown name isn't shortened to a known one" {
  expect marked("Jo Bo, supra note 3.") == "<supra Jo Bo|3|>."
  expect marked("Do & Bo, supra note 3.") == "<supra Do & Bo|3|>."
}

test "a known name and a page is shorthand too" {
  expect marked("See Bo at 5; we met Do at 5.") == "See <supra Bo|0|5>; <unread>."
  expect marked("Cy Do, Bo at 40, 1 Yale L.J. 2 (1990).") == "<article Cy Do, Bo at 40|>."
}

test "short case citations" {
  expect marked("Katz, 389 U.S. at 351.") == "<reporter Katz|389 U.S.|351>."
  expect marked("See 389 U. S., at 351, 88 S. Ct., at 511.") == "See <reporter |389 U. S.|351>."
}

test "references to other notes" {
  expect marked("See supra note 4 and accompanying text.") == "See <notes 4> and accompanying text."
  expect marked("See infra notes 112–14, 120.") == "See <notes 112,113,114,120>."
  expect marked("See note 4 above.") == "See <notes 4>."
  expect marked("See supra Part II.") == "See <unread>."
}

test "a citation in no form that we know still counts as a source" {
  expect marked("Al Bo, Spies, N.Y. Times, May 2, 2018, at A1; see Fed. R. Evid. 702.")
    == "<other Al Bo, Spies, N.Y. Times, May 2, 2018|A1>; see <statute Fed. R. Evid.|702>."
  expect marked("Id. See https://example.com/a.") == "<id >. See <other https://example.com/a|>."
  expect marked("It is barred by Fed. R. Evid. 702.")
    == "It is barred by <statute Fed. R. Evid.|702>."
  expect marked("Fed. R. Evid. 7, at 4 n.2. So.") == "<statute Fed. R. Evid.|7, at 4 n.2>. So."
  expect marked("Donoghue v Stevenson [1932] AC 562.")
    == "<other Donoghue v Stevenson [1932] AC 562|>."
  expect marked("It is doubted in The Federalist No. 10, at 5 (James Madison).")
    == "It is doubted in <other The Federalist No. 10|5>."
  expect marked("Congress acted in 1986. It was late.") == "Congress acted in 1986. It was late."
}

test "a section that's cited without its code is queried" {
  expect marked("See § 1983(a); cf. [query: § 5].") == "See <queried § 1983(a)>; cf. <queried § 5>."
  expect marked("He sued under § 1983.") == "He sued under § 1983."
}

test "a query that was left open stays one" {
  expect marked("See [query: Id. at 749] (same).") == "See <queried 749> (same)."
}

test "a string of citations" {
  expect marked("Compare Katz v. Ohio, 1 U.S. 2 (1967) (quoting Bo, supra, at 4), with id. at 9.")
    == "Compare <case Katz v. Ohio|> (quoting <supra Bo|0|4>), with <id 9>."
}

const fragments: List<Text> = [
  "Id.", "id.", "supra", "note", "notes", "4", "12–9", "at", "Bo,", "Al Bo,", "Katz", "v.", "Ohio,",
  "389", "U.S.", "U.S.C.", "Const.", "§", "§§", "amend.", "IV", "(1967)", "(1967).", "(", ")", ";",
  ".", ",", "See", "é", "—", "“É", "[query:", "]", "[hereinafter", "http://a", "&", "Jr.,", "in",
  "Rev.", "Act,", "”", "\"", "'", "‘", "’s", "with", "(See", "Brief", "for", "to", "¶", "No.",
  "(No. 1)", "(Al Bo)", "(May 1990)", "[http://a.b/c]", "[", "text accompanying", "In", "Judge",
  "1990.", "Inc.,", "(Id.", "—id.", "aff'd,", "cert.", "denied,", "Fed.", "R.", "Cir.", "Stat.",
  "tit.", "and", "Part", "(Bo,", "dissenting)", "dissenting opinion of",
]

test "mentions are in order and never overlap, whatever the note says" (picks: List<u8>) {
  text = picks.map(pick => fragments[Int(pick) % fragments.size]).join(" ")
  var done = 0
  for found in scan(text, known) {
    expect done <= found.from < found.to <= text.size
    expect text.is_boundary(found.from) and text.is_boundary(found.to)
    done = found.to
  }
}
