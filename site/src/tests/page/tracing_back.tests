import test_tabs { BrowserTab, css, open_tab }
import ../helpers/tabs { opened, warren }

with test_tabs

// The notes that have a knot in this ink, with a star on those that give the source in full.
fn knots(tab: BrowserTab, ink: Int) -> Text {
  var found = List<Text>()
  for number in 1..=19 {
    strand = ".passage:has(#note-{number}) .strand[data-ink='{ink}']"
    if tab.count(css("{strand} .knot-full")) > 0 { found.push("{number}*") }
    if tab.count(css("{strand} .knot-short")) > 0 { found.push("{number}") }
  }

  found.join(" ")
}

test "a thread has a knot at each note that cites its source, and ends with the last" {
  tab = open_tab("/")
  expect knots(tab, 0) == "1* 2 3 6 19"
  expect knots(tab, 2) == "5* 6 17*"
  expect tab.count(css(".passage .strand.down[data-ink='2']")) == 12
  expect tab.count(css(".passage .strand.up[data-ink='2']")) == 12
  expect tab.count(css(".page-head .strand[data-ink='2']")) == 3
  tab.click("Move note 2 earlier")
  tab.click("Move note 3 later")
  expect knots(tab, 0) == "1* 2 4 6 19"
}

test "a reference opens a card that traces it, and leads to the other notes that cite it" {
  tab = open_tab("/")
  tab.click(css("#note-2 .mark"))
  expect tab.texts(css(".source-card :is(.authority, .why, .how)")) == [
    "{warren}, 195 (1890)",
    "Shortened, as the same source, and no other, is cited just before.",
    "Traced, with the pinpoint 195 carried forward: “Id.”",
  ]
  expect tab.texts(css(".trail button")) == ["1", "2", "3", "6", "19"]

  tab.click("Go to note 19")
  expect tab.texts(css("#note-19 .why")) == ["Shortened, as it's given in full in note 1."]
  expect tab.count(css(".source-card")) == 1
  tab.press("enter")
  expect tab.count(css(".source-card")) == 0
}

test "removing the note whose card is open leaves nothing dimmed" {
  tab = open_tab("/")
  tab.click(css("#note-2 .mark"))
  expect tab.count(css(".strand.faint")) > 0
  tab.click("Remove note 2")
  expect tab.count(css(".strand.faint")) == 0
}

test "a card says why a source is in full again, and lists each note once" {
  tab = opened("""
    1. Abel v. Ohio, 1 U.S. 2 (1990); id. at 3.
    2. 18 U.S.C. § 1; Al Bo, Lies (1990); Al Bo, Spies (1991).
    3. Al Bo, Lies 5 (1990).
    4. 18 U.S.C. § 1.
    5. Aside.
    6. Aside.
    7. Abel, 1 U.S. at 4.
    """)
  var reasons = List<Text>()
  for number in [3, 4, 7] {
    tab.click(css("#note-{number} .mark"))
    reasons.extend(tab.texts(css(".why")))
  }

  expect reasons == [
    "In full again, as its short name could mean another source.",
    "In full again, as it has no name to shorten it to.",
    "In full again, as five notes have gone by without it.",
  ]
  expect tab.texts(css(".trail button")) == ["1", "7"]
}
