import test_tabs { css, open_tab }
import ./helpers { note }

with test_tabs

test "the page opens on the sample, traced" {
  tab = open_tab("/")
  expect tab.texts(css(".folio")) == ["Page 41", "Page 42", "Page 43", "Page 44"]
  expect tab.texts(css(".stages li")) == [
    "12 full citations found",
    "10 short forms traced",
    "1 pinpoint carried forward",
    "1 query for you",
    "10 authorities indexed",
  ]
  expect note(tab, 3) == "Id. at 205."
  expect note(tab, 11) == "[query: Id. at 749] (Marshall, J., dissenting)."
}
