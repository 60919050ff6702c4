// Keeps a citation and a quotation from running into each other, unless the quotation is its title.
import ./found { Found }
import ./quotations { Quotation, quotation_at }
import ./span { Span }
import ./words

// What's found at this byte, within as much of the `limits` as the quotations leave it. A citation
// is inside one, or has one in its title, or else takes none of its words.
pub fn minding_quotations(
  text: Str,
  quotations: [Quotation],
  limits: Span,
  at: Int,
  find_within: fn(Span) -> Found?,
) -> Found? {
  var reach = limits
  if quotation_at(at, quotations)?.inside is some(inside) {
    return find_within(Span { from: max(reach.from, inside.from), to: min(reach.to, inside.to) })
  }

  loop {
    found = try find_within(reach)
    taken = quotations.first_where(
      it => it.whole.overlaps(found.span()) and not is_in_title(it.whole, found, text)
    ) else return found
    if taken.whole.to <= at { reach.from = taken.whole.to } else { reach.to = taken.whole.from }
  }
}

// A quotation isn't part of a citation if it's all there is, or a last parenthesis, or if it only
// leads up to a name.
fn is_in_title(quoted: Span, found: Found, text: Str) -> Bool {
  if not found.span().holds(quoted) { return false }
  rest = text[quoted.to..found.to]
  if rest == ")" and text[..quoted.from].ends_with("(") { return false }
  if quoted.from > found.from { return true }
  is_unsigned =
    found.mention is :full(source, _) and source.kind != :case and source.author.is_empty()
  not rest.is_empty() and (is_unsigned or not words.is_capitalized(rest.trim_prefix(" ")))
}

// Whether this quotation is the title of an article that lies within the `limits`. What a title
// cites is only part of it. `find_at` gives the reference whose telltale part is at a byte.
pub fn is_articles_title(
  quoted: Span,
  text: Str,
  limits: Span,
  find_at: fn(Int) -> Found?,
) -> Bool {
  if not limits.holds(quoted) { return false }
  at = limits.to - text[quoted.to..limits.to].trim_prefix(",").trim_prefix(" ").size
  find_at(at) is some(found)
    and found.mention is :full(source, _)
    and source.kind == :article
    and found.span().holds(quoted)
}
