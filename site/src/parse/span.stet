// A stretch of a text, in bytes.

pub data Span { from: Int, to: Int }

pub fn Span.has(self, at: Int) -> Bool { @from <= at < @to }
pub fn Span.of(self, text: Str) -> Str { text[@from..@to] }
pub fn Span.holds(self, inner: Span) -> Bool { @from <= inner.from < inner.to <= @to }
pub fn Span.overlaps(self, other: Span) -> Bool { @from < other.to and other.from < @to }

// The same stretch, counted from the start of `outer`.
pub fn Span.within(self, outer: Span) -> Span {
  Span { from: @from - outer.from, to: @to - outer.from }
}
