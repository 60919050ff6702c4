import test_tabs { css, open_tab, role }
import ./tests/helpers/tabs as helpers { news, note }

with test_tabs

test "the page opens on the sample, traced" {
  tab = open_tab("/")
  expect tab.texts(css(".folio")) == ["Page 41", "Page 42", "Page 43", "Page 44"]
  expect tab.texts(css(".stages li")) == [
    "11 full citations found",
    "11 short forms traced",
    "1 pinpoint carried forward",
    "1 query for you",
    "10 authorities indexed",
  ]
  expect note(tab, 3) == "Id. at 205."
  expect note(tab, 11) == "[query: Id. at 749] (Marshall, J., dissenting)."
}

test "each house rule rewrites the shorthand" {
  tab = open_tab("/")
  tab.type("Same source", "ibid")
  expect note(tab, 2) == "Ibid." and news(tab) == "House rule changed. 5 citations changed."
  tab.type("Use it", "not_at_all")
  expect note(tab, 2) == "Warren & Brandeis, supra note 1, at 195."
  tab.type("Short cases", "supra")
  expect note(tab, 8).starts_with("Katz, supra note 7, at 361")
  tab.click("Give a case in full again after five notes")
  expect note(tab, 17).starts_with("Olmstead, supra note 5, at 474")

  for _ in 0..4 { tab.click("Undo") }
  expect tab.value("Same source") == "id"
    and tab.is_checked("Give a case in full again after five notes")
}

test "the house can keep an id. from opening a page" {
  tab = open_tab("/")
  tab.click("Move note 16 later")
  expect note(tab, 16) == "Id. at 316."
  tab.click("Id. may refer to an earlier page")
  expect note(tab, 16) == "Carpenter, 585 U.S. at 316."
}

test "every screen fits a phone" {
  tab = open_tab("/")
  tab.resize(360, 740)
  expect not tab.bounding_box(css("h1")).overlaps(tab.bounding_box(role(:tab, "Notes")))
  for screen in ["Notes", "Authorities", "Clean copy"] {
    tab.click(role(:tab, screen))
    expect not tab.overflows_horizontally(css("html"))
  }
}

test "nothing that's clicked or typed at random breaks the page" {
  set_time_limit(300s)
  tab = open_tab("/")
  tab.run_random_steps(80)
  tab.reload()
  expect tab.count(css(".stages li")) == 5
}

test "on every screen, whatever has a tooltip can take the focus" {
  tab = open_tab("/")
  tab.click("Remove note 1")
  tab.click(css("#note-2 .mark"))
  for screen in ["Notes", "Authorities", "Clean copy"] {
    tab.click(role(:tab, screen))
    expect tab.count(css("[data-tip]:not(button):not([tabindex='0'])")) == 0
  }
}
