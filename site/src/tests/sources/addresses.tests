// A work with no volume is told from another by its web address.
import ../../rules/chapter { Chapter }
import ../helpers/chapters {
  Step, answered, indexed, marked, merged, offered, pick, printed, retyped, take_step, traced,
  unread_words, without,
}

const post = "Jane Doe (@jdoe), Twitter (Jan. 5, 2020)"
const status = "{post}, https://twitter.com/jdoe/status/"

const two_posts: List<Text> = ["{status}111.", "{status}222.", "Id.", "{post}."]

test "two posts that differ only in their addresses are two sources" {
  chapter = traced(two_posts)
  expect printed(chapter) == two_posts[..3] + ["[query: {post}]."]
  expect indexed(chapter) == ["{status}111: 1", "{status}222: 2, 3"]
  expect offered(chapter) == ["{status}111 or {status}222"]
}

test "an address that's typed over one post's own corrects that post alone" {
  chapter = retyped(traced(two_posts), 2, "{status}333.")
  expect printed(chapter)[..3] == ["{status}111.", "{status}333.", "Id."]
  expect printed(without(chapter, 2))[1] == "{status}333."
}

// With no address, this is only unread words.
const timed = "Jane Doe (@jdoe), Twitter (Jan. 5, 2020, 3:45 PM)"

// Works with no volume, each of which has an address in place of the bar.
const works: List<Text> = [
  "{post}, |",
  "{post} |",
  "{post}, available at |",
  "{post}, at |",
  "{post}, <|>",
  "{timed}, |",
  "Al Bo, Lies, N.Y. Times, May 2, 2018, |",
  "Al Bo, Lies, N.Y. Times, May 2, 2018, at A1, |",
  "Court Rules on Phones, N.Y. Times (June 22, 2018), |",
  "Brief for Petitioner at 3, Doe v. Roe (D. Mass. 2020) (No. 1), |",
]

const addresses: List<Text> = [
  "https://a.org/x",
  "https://a.org/X",
  "https://a.org/x/2",
  "https://a.org/x?p=2",
  "https://b.org/x",
]

const links: List<Text> = ["", " [https://perma.cc/A-1]", " [https://perma.cc/B-2]"]

fn cited(work: Str, address: Str) -> Text { "{work.replace("|", address)}." }

fn unaddressed(work: Str) -> Text {
  lead = work.cut('|').0.trim_suffix("<").trim_suffix("available at ").trim_suffix("at ")
  "{lead.trim_end_chars(ascii_set(", "))}."
}

// For each reference, the one of the `addresses` that's in its source's row, or else "?".
fn meant(chapter: Chapter) -> List<Text> {
  chapter.references().map(reference => {
    source = chapter.sources[reference.cite()?.source else return "?"]
    words =
      "{source.title} {source.ending}".words().list().map(it => it.trim_chars(ascii_set("<>,")))
    addresses.filter(it => words.has(it)).join(" and ")
  })
}

test "each citation is of the work at its own address, whatever its archive link" (
  work: u8,
  drawn: List<(u8, u8)>,
  steps: List<Step>,
) {
  given = drawn.first_items(6).map(it => (pick(addresses, it.0), pick(links, it.1)))
  if given.is_empty() { return }
  notes = given.map(((address, link)) => cited(pick(works, work) + link, address))
  var chapter = traced(notes)
  expect meant(chapter) == given.map(it => it.0)
  expect indexed(chapter).size == Set.of(meant(chapter)).size

  var typed = traced(notes.map(_ => "Aside."))
  for i, note in notes { typed = retyped(typed, i + 1, note) }
  expect meant(typed) == meant(chapter)

  // Every address that's still cited is still printed.
  for step in steps { take_step(edit chapter, step) }
  for address in meant(chapter) { expect printed(chapter).any(note => note.contains(address)) }
}

test "a citation with no address is taken for a lone work, and queried if there are two" {
  (first, second) = (addresses[0], addresses[1])
  expect unread_words(traced([cited("{timed}, |", first), "{timed}."])) == [timed]
  for work in works.filter(it => not it.starts_with(timed)) {
    for at in 0..3 {
      var notes: List<Text> = [cited(work, first), cited(work, second)]
      var expected: List<Text> = [first, second]
      notes.insert(at, "Aside.")
      expected.insert(at, "?")
      typed = retyped(traced(notes), at + 1, unaddressed(work))
      notes[at] = unaddressed(work)
      for chapter in [traced(notes), typed] {
        expect meant(chapter) == expected and meant(answered(chapter, 1))[at] == second
      }
    }

    lone = traced([unaddressed(work), cited(work, first)])
    expect meant(lone) == [first, first]
    expect indexed(lone) == indexed(traced([cited(work, first), unaddressed(work)]))
    expect indexed(retyped(lone, 1, "See {unaddressed(work)}")) == indexed(lone)
  }
}

test "a typed address corrects the work that it's typed over, and no other" {
  for work in works + ["|"] {
    chapter = traced([cited(work, addresses[0]), "Id.", cited(work, addresses[4]), "Id."])
    for typed in addresses[1..4] {
      edited = retyped(chapter, 1, "See {cited(work, typed)}")
      expect meant(edited) == [typed, typed, addresses[4], addresses[4]]
    }

    // Another source's address is a citation of that one, unless it has been removed.
    expect meant(retyped(chapter, 1, cited(work, addresses[4])))[..2]
      == [addresses[4], addresses[0]]
    alone = without(without(chapter, 4), 3)
    expect meant(retyped(alone, 1, cited(work, addresses[4]))) == [addresses[4], addresses[4]]
  }
}

// A note that cites the post at each of these addresses.
fn listing(positions: [Int]) -> Text {
  "{positions.map(at => "{post}, {addresses[at]}").join("; ")}."
}

test "an address that's added, moved or deleted corrects nothing" {
  chapter = traced([listing([0, 1]), listing([0]), listing([1])])
  for typed in [[1, 0].list(), [0, 1, 2], [1, 2], [2], [1]] {
    expect meant(retyped(chapter, 1, listing(typed))) == (typed + [0, 1]).map(at => addresses[at])
  }

  expect meant(retyped(chapter, 1, listing([2, 3]))) == [2, 3, 2, 3].map(at => addresses[at]).list()
  expect meant(retyped(chapter, 1, "Al Bo, Lies (1990), {addresses[2]}."))[1..] == addresses[..2]
}

test "an address with no scheme counts too, and a work with a volume goes by that" {
  notes: List<Text> = ["{post}, www.a.org/1.", "{post}, www.a.org/2."]
  expect printed(traced(notes)) == notes and indexed(traced(notes)).size == 2

  article = "Al Bo, Lies, 5 Yale L.J. 7 (1990)"
  expect indexed(traced(addresses[..2].map(it => "{article}, {it}."))).size == 1
}

test "only a merge makes them one, and a mark doesn't" {
  chapter = merged(traced(two_posts), "111", "222")
  expect indexed(chapter) == ["{status}111: 1, 2, 3, 4"]
  expect indexed(retyped(chapter, 1, "{status}222.")) == ["{status}222: 1, 2, 3, 4"]

  clips = addresses[..2].map(it => "a clip, {it} (last visited May 2, 2020)")
  var apart = traced(clips.map(it => "See {it}.") + ["Id."])
  for i, clip in clips { apart = marked(apart, i + 1, clip, "", :other) }
  expect meant(apart) == [addresses[0], addresses[1], addresses[1]]

  typed = "See {clips[1].replace(addresses[1], addresses[2])}."
  expect meant(retyped(apart, 2, typed)) == [addresses[0], addresses[2], addresses[2]]
}
