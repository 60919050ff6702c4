import test_tabs { css, open_tab }
import ../helpers/tabs { news, note, warren }

with test_tabs

test "moving a note repairs the shorthand around it, and can be undone" {
  tab = open_tab("/")
  tab.click("Move note 3 later")
  expect note(tab, 3) == "U.S. Const. amend. IV."
  expect note(tab, 4) == "Warren & Brandeis, supra note 1, at 205."
  expect news(tab) == "Passage moved. 1 citation changed."
  expect tab.texts(css(".reworded")) == ["Warren & Brandeis, supra note 1, at 205"]

  tab.click("Undo")
  expect note(tab, 3) == "Id. at 205." and tab.is_disabled("Undo")
  tab.press("ctrl+shift+z")
  expect note(tab, 3) == "U.S. Const. amend. IV." and tab.is_disabled("Redo")
}

test "a note can be moved again and again from the keyboard, onto the next page" {
  tab = open_tab("/")
  tab.press_in("Move note 5 later", "enter")
  tab.press("enter")
  tab.press("enter")
  expect tab.texts(css("#page-42 .note-number")).first() == "6"
  expect note(tab, 7).starts_with("Olmstead, 277 U.S. at 464")
  expect tab.is_focused("Move note 7 later")
}

test "only the latest change has a toast, whose button takes it back" {
  tab = open_tab("/")
  tab.click("Remove note 19")
  tab.click("Move note 3 later")
  expect tab.count(css(".toast")) == 1
  tab.click("Undo it")
  expect note(tab, 3) == "Id. at 205." and tab.count(css(".note")) == 18
  expect news(tab) == "Undone. 1 citation changed."
  tab.click("Redo it")
  expect note(tab, 3) == "U.S. Const. amend. IV."
}

test "the first passage can't go earlier, nor the last later" {
  tab = open_tab("/")
  tab.click("Move “The Right to Be Let Alone” earlier")
  tab.click("Move note 19 later")
  expect tab.is_disabled("Undo")
}

test "removing a full citation promotes the next, with the page that it carried" {
  tab = open_tab("/")
  tab.click("Remove note 1")
  expect note(tab, 1) == "{warren}, 195 (1890)."
  expect note(tab, 6).ends_with("see supra notes 4–5.")
  expect news(tab) == "Note removed. 3 citations changed."
  expect note(tab, 13).ends_with("Westin, supra note 8, at 7.")
  expect tab.has_text(css("#page-41"), "whispered in the closet")
}

test "a passage is dragged to another page" {
  tab = open_tab("/")
  tab.resize(1280, 2400)
  tab.drag("Move note 8", "Move note 1")
  expect note(tab, 1) == "Katz v. United States, 389 U.S. 347, 361 (1967) (Harlan, J., concurring)."
  expect tab.count(css("#page-41 .note")) == 7
}

test "the repairs are the citations that no longer read as the author wrote them" {
  tab = open_tab("/")
  expect tab.texts(css(".repairs li")) == [
    "Note 14 Westin, supra note 7, at 7 Westin, supra note 9, at 7",
    "Note 16 Carpenter, 585 U.S. at 316 Id. at 316 Keep the author's form",
    "Note 17 Olmstead, 277 U.S. at 474 Olmstead v. United States, 277 U.S. 438, 474 (1928) Keep the author's form",
  ]
  tab.click("Move note 3 later")
  expect tab.texts(css(".repairs del"))[0] == "Id. at 205"
  expect tab.texts(css(".repairs ins"))[0] == "Warren & Brandeis, supra note 1, at 205"
  tab.click(css(".repairs li:first-child .item"))
  expect tab.count(css("#note-4 .source-card")) == 1
}

test "a drag that's called off changes nothing" {
  tab = open_tab("/")
  tab.point_at("Move note 3", 10.0, 10.0)
  tab.pointer_down()
  tab.point_at("Move note 1", 10.0, 0.0)
  tab.press("escape")
  tab.pointer_up()
  expect tab.texts(css("#page-41 .note-number")) == ["1", "2", "3", "4", "5", "6"]
  expect tab.is_disabled("Undo")
}

test "a renumbered note remembers the number that it was pasted with" {
  tab = open_tab("/")
  tab.click("Remove note 2")
  expect tab.attribute(css("#note-2 .note-number"), "data-tip") == "Pasted as note 3"
  expect tab.attribute(css("#note-1 .note-number"), "data-tip") is none
}

test "the number that a note was pasted with can be reached without a mouse" {
  tab = open_tab("/")
  tab.press_in("Move note 3 earlier", "enter")
  tab.press_in(css("#note-2 .mark"), "shift+tab")
  expect tab.is_focused(css("#note-2 .note-number"))
}
