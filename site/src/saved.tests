import test_tabs { css, open_tab }
import ./helpers { figures, note }

with test_tabs

test "the work and the house rules outlast a reload" {
  tab = open_tab("/")
  tab.click("Remove note 1")
  tab.type("Same source", "ibid")
  tab.reload()
  expect note(tab, 2) == "Ibid. at 205." and tab.count(css(".note")) == 18
}

test "two tabs work on one chapter, and neither can undo the other's change" {
  first = open_tab("/")
  second = open_tab("/")
  first.click("Remove note 19")
  second.click("Remove note 1")
  expect first.count(css(".note")) == 17 and second.count(css(".note")) == 17
  expect first.is_disabled("Undo") and first.count(css(".toast")) == 0
}

test "work goes on when the storage is full" {
  tab = open_tab("/")
  tab.set_storage_full(true)
  tab.click("Remove note 19")
  tab.click("Remove note 1")
  expect tab.count(css(".note")) == 17
}

test "a saved chapter that names a source it doesn't have is set aside" {
  tab = open_tab("/")
  tab.click("Remove note 1")
  text = tab.stored(:local, "desk") else ""
  expect text.contains(`"source":9`)
  tab.store(:local, "desk", text.replace(`"source":9`, `"source":99`))
  tab.reload()
  expect figures(tab) == "11 11 1 1 10"
}
