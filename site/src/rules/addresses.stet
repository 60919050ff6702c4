// Tells web addresses and archive links in text. No other file knows how one is spelled.

// Whether a word is an address, which may tell one source from another.
pub fn is_address(word: Str) -> Bool {
  ["http://", "https://", "www."].any(it => word.trim_prefix("<").starts_with(it))
}

// An address in brackets, such as "[https://perma.cc/AB12-CD34]". It tells no sources apart, and
// its brackets set it off from prose, so it needs no scheme.
pub fn is_link(word: Str) -> Bool {
  is_on_web = word.starts_with("[www.") or (word.has('.') and word.has('/'))
  is_on_web and word.starts_with("[") and word.ends_with("]") and not word.has(' ')
}

// The next three go by the scheme alone, so unlike `is_address` they pass over "www." and take any
// word with these letters. They decide where a citation begins and ends, and how it's paged. With
// `is_address` there, a bare "www.a.org" would be a source, and one after a case would be the
// case's.
const scheme = "http"

pub fn opens_with_scheme(text: Str) -> Bool { text.starts_with(scheme) }
pub fn has_scheme(text: Str) -> Bool { text.contains(scheme) }

// All of the text, or as much as comes before the first scheme that follows this joint.
pub fn before_scheme(text: Str, joint: Str) -> Str { text.cut_text(joint + scheme).0 }

// What may lead up to an address. Each comes before any that it ends or begins with.
const joints: List<Text> = [", available at ", ", at ", ", ", " "]

// How much of `text` leads up to an address, if that's how it opens. Unless it may be
// `in_any_style`, an address takes a scheme and one of the two usual joints.
pub fn joint_size(text: Str, in_any_style: Bool) -> Int? {
  if in_any_style
      and joints.first_where(it => text.starts_with(it)) is some(joint)
      and is_address(text[joint.size..]) {
    return joint.size
  }

  rest = try text.strip_prefix(", ")
  address = rest.trim_prefix("available at ")
  if opens_with_scheme(address) { text.size - address.size } else { none }
}

// The text before an address that ends this one, and the address with what leads up to it.
pub fn cut_address(text: Str) -> (Str, Str) {
  (_, some(last)) = text.cut_last(' ') else return (text, "")
  if not is_address(last) { return (text, "") }
  lead = text[..text.size - last.size]
  joint = joints.first_where(it => lead.ends_with(it)) else panic("it ends with a space")
  (text[..lead.size - joint.size], text[lead.size - joint.size..])
}

pub fn addresses_in(text: Str) -> List<Text> {
  if not text.contains("://") and not text.contains("www.") { return [] }
  text.words().list().filter_map(address_of)
}

// Each after a space.
pub fn links_in(text: Str) -> Text {
  text.words()
    .list()
    .map(word => word.trim_suffix(","))
    .filter(is_link)
    .map(link => " {link}")
    .join("")
}

// An archive link may have the old address inside it, and stays as it is.
pub fn replace_address(text: Str, own: Str, typed: Str) -> Text {
  text.split_text(" ")
    .map(word => if address_of(word) == own { word.replace(own, typed) } else { Text(word) })
    .join(" ")
}

// The punctuation that follows an address is its sentence's.
pub fn without_punctuation(word: Str) -> Str { word.trim_end_chars(ascii_set(".,;)")) }

fn address_of(word: Str) -> Text? {
  if is_address(word) { without_punctuation(word).trim_chars(ascii_set("<>")) } else { none }
}
