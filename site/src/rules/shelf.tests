// A few sources for the rules' tests. Some share an author or a volume, so that shorthand for them
// can be ambiguous.
import ./reading { Entry }
import ./source { Cite, Source, SourceId }

pub const katz: SourceId = 0
pub const robel: SourceId = 1
pub const understanding: SourceId = 2
pub const nothing_to_hide: SourceId = 3
pub const warren: SourceId = 4
pub const statute: SourceId = 5

pub const shelf: List<Source> = [
  Source { kind: :case, title: "Katz v. United States", volume: "389 U.S.", short_name: "Katz" },
  Source { kind: :case, title: "United States v. Robel", volume: "389 U.S.", short_name: "Robel" },
  Source { kind: :book, author: "Daniel Solove", title: "Understanding", short_name: "Solove" },
  Source { kind: :book, author: "Daniel Solove", title: "Nothing to Hide", short_name: "Solove" },
  Source {
    kind: :article,
    author: "Samuel D. Warren & Louis D. Brandeis",
    title: "Before Katz",
    short_name: "Warren & Brandeis",
  },
  Source { kind: :statute, title: "18 U.S.C.", start: "§ 2703" },
]

pub fn cited(note: Int, source: SourceId, pin: Str = "", page: Int = 1) -> Entry {
  Entry { note, page, cite: Cite { source, pin } }
}

pub fn in_doubt(note: Int) -> Entry { Entry { note, page: 1, cite: none } }
