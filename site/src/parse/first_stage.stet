// The first stage of tracing finds the sources that notes give in full, so that they're all known
// before any shorthand is followed.
import ../rules/library { other_section }
import ../rules/source { Source }
import ./act_sections { LatestCitation }
import ./found { Found }
import ./scan { scan }

// "Id. § 2703" after "18 U.S.C. § 2701 (2018)" is as good as a full citation, and has to be known
// before one that leaves out its edition is traced.
pub fn sources_in(notes: [Text], settled: [Found]) -> List<Source> {
  var all = List<Source>(), followed = List<Source?>(), latest = LatestCitation {}
  for text in notes {
    var own = List<Source?>()
    for found in scan(text, [], settled: settled) {
      source: Source? = match found.mention {
        :full(given, _) => given
        :short(:id(pin)) => section_at(pin, if own.is_empty() { followed } else { own }, latest)
        else => none
      }

      if source is some(known) { all.push(known) }
      own.push(source)
      latest.pass(found, text)
    }

    followed = own
  }

  all
}

// The section that an id. names, if all that it follows is one section of a code with an edition.
fn section_at(pin: Str, followed: [Source?], latest: LatestCitation) -> Source? {
  some(some(code)) = followed.last() else return none
  is_one_section = code.has_sections() and code.has_date() and followed.all(it => it == code)
  if not is_one_section or latest.doubts(pin, code) { return none }
  other_section(code, code.own_pin(pin)) else code
}
