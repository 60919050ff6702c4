import test_tabs { BrowserTab, css, open_tab }
import ./helpers { warren }

with test_tabs

// The notes that have a knot in this ink, with a star on those that give the source in full.
fn knots(tab: BrowserTab, ink: Int) -> Text {
  var found = List<Text>()
  for number in 1..=19 {
    strand = ".passage:has(#note-{number}) .strand[data-ink='{ink}']"
    if tab.count(css("{strand} .knot-full")) > 0 { found.push("{number}*") }
    if tab.count(css("{strand} .knot-short")) > 0 { found.push("{number}") }
  }

  found.join(" ")
}

test "a thread has a knot at each note that cites its source, and ends with the last" {
  tab = open_tab("/")
  expect knots(tab, 0) == "1* 2 3 6 19"
  expect knots(tab, 2) == "5* 6 17*"
  expect tab.count(css(".passage .strand.down[data-ink='2']")) == 12
  expect tab.count(css(".page-head .strand[data-ink='2']")) == 3
  tab.click("Move note 2 earlier")
  tab.click("Move note 3 later")
  expect knots(tab, 0) == "1* 2 4 6 19"
}

test "a reference opens a card that traces it, and leads to the other notes that cite it" {
  tab = open_tab("/")
  tab.click(css("#note-2 .mark"))
  expect tab.texts(css(".source-card :is(.authority, .why, .how)")) == [
    "{warren}, 195 (1890)",
    "Shortened, as the same source, and no other, is cited just before.",
    "Traced, with the pinpoint 195 carried forward: “Id.”",
  ]
  expect tab.texts(css(".trail button")) == ["1", "2", "3", "6", "19"]

  tab.click("Go to note 19")
  expect tab.texts(css("#note-19 .why")) == ["Shortened, as it's given in full in note 1."]
  expect tab.count(css(".source-card")) == 1
  tab.press("enter")
  expect tab.count(css(".source-card")) == 0
}

test "removing the note whose card is open leaves nothing dimmed" {
  tab = open_tab("/")
  tab.click(css("#note-2 .mark"))
  expect tab.count(css(".strand.faint")) > 0
  tab.click("Remove note 2")
  expect tab.count(css(".strand.faint")) == 0
}
