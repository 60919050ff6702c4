import ../parse/manuscript { read_manuscript }
import ../parse/tracing { trace }

fn three_pages() -> Chapter {
  trace(read_manuscript("[page 1]\nA.[1] B.[2]\n1. a\n2. b\n[page 2]\n[page 3]\n3. c"))
}

// Each passage's words and note, with a bar between pages.
fn outline(chapter: Chapter) -> Text {
  chapter.pages
    .map(page => page.passages.map(it => "{it.prose.before}{it.note?.ending else ""}").join(" "))
    .join("|")
}

test "a passage moves within its page, or to another" {
  var chapter = three_pages()
  move(edit chapter, Place { page: 0, index: 0 }, Place { page: 0, index: 1 })
  expect outline(chapter) == "B.b A.a||c"
  move(edit chapter, Place { page: 2, index: 0 }, Place { page: 0, index: 1 })
  expect outline(chapter) == "B.b c A.a||"
}

test "steps go through every page, even an empty one, and stop at the ends" {
  var chapter = three_pages(), seen = List<Text>()
  id = chapter.passages()[0].id
  expect step_back(chapter, Place { page: 0, index: 0 }) is none
  while place_of(chapter, id) is some(from) and step_on(chapter, from) is some(to) {
    before = copy chapter
    move(edit chapter, from, to)
    seen.push(outline(chapter))

    var undone = copy chapter
    move(edit undone, to, step_back(chapter, to) else panic("it can always go back"))
    expect undone == before
  }

  expect seen == ["B.b A.a||c", "B.b|A.a|c", "B.b||A.a c", "B.b||c A.a"]
}

test "removing a note leaves its words, until they're removed too" {
  var chapter = three_pages()
  remove(edit chapter, Place { page: 0, index: 0 })
  expect outline(chapter) == "A. B.b||c"
  remove(edit chapter, Place { page: 0, index: 0 })
  remove(edit chapter, Place { page: 2, index: 0 })
  expect outline(chapter) == "B.b||"
}
