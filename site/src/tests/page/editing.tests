import test_tabs { css, open_tab }
import ../helpers/tabs { figures, note, opened, paste_chapter, retype }

with test_tabs

const terry = "Terry v. Ohio, 392 U.S. 1, 21 (1968)"

test "a source that's typed into a note doesn't capture the id. after it" {
  tab = open_tab("/")
  tab.click("Edit note 2")
  expect tab.value("Note") == "Id."
  tab.type("Note", "Id.; {terry}.")
  expect tab.texts(css(".preview li")) == [
    "Samuel D. Warren & Louis D. Brandeis, The Right to Privacy, 4 Harv. L. Rev. 193, 195 (1890)",
    terry,
  ]
  tab.click("Save")
  expect note(tab, 2) == "Id.; {terry}."
  expect note(tab, 3) == "Warren & Brandeis, supra note 1, at 205."
  expect figures(tab) == "12 11 1 1 11"
}

test "saving without a change, or canceling, changes nothing" {
  tab = open_tab("/")
  tab.click("Edit note 17")
  tab.click("Save")
  tab.click("Edit note 2")
  tab.type("Note", terry)
  tab.press("escape")
  tab.click("Discard")
  expect tab.is_disabled("Undo")
  tab.click("Edit note 2")
  expect tab.value("Note") == "Id."
}

test "a query keeps its choices while its note is reworded, and can be typed over" {
  tab = open_tab("/")
  tab.click("Type it in…")
  tab.type("Note", "See [query: Id. at 749].")
  tab.click("Save")
  expect tab.count(css(".choice")) == 2
  tab.click("Type it in…")
  tab.type("Note", "Smith, 442 U.S. at 749.")
  tab.click("Save")
  expect figures(tab) == "11 12 1 0 10"
}

test "a misspelled name is corrected wherever it's cited" {
  tab = opened("1. Tery v. Ohio, 392 U.S. 1 (1968).\n2. Aside.\n3. 392 U.S. at 5.")
  retype(tab, 1, "{terry}.")
  expect note(tab, 1) == "{terry}." and note(tab, 3) == "Terry, 392 U.S. at 5."
}

test "a short form in an edited note isn't taken for a correction" {
  tab = opened("1. Terry v. Ohio, 392 U.S. 1.\n2. Aside.\n3. Terry, 392 U.S. 1.")
  retype(tab, 3, "See Terry, 392 U.S. 1.")
  expect note(tab, 1) == "Terry v. Ohio, 392 U.S. 1."
}

test "a note can be added, by the numbers that were showing, and blanked again" {
  tab = open_tab("/")
  tab.click("Edit “The Right to Be Let Alone”")
  tab.type("Note", "See infra note 7.")
  tab.click("Save")
  expect note(tab, 1) == "See infra note 8." and note(tab, 8).starts_with("Katz v. United States")
  retype(tab, 1, " ")
  expect tab.count(css(".note")) == 19
}

test "a passage can't be saved with nothing in it" {
  tab = open_tab("/")
  tab.click("Edit note 2")
  tab.type("Passage", "")
  tab.type("Note", "")
  expect tab.is_disabled("Save")
}

test "a draft starts over if its note is reworded under it" {
  tab = open_tab("/")
  tab.click("Move note 1 later")
  tab.click("Edit note 2")
  expect tab.value("Note") == "Id."
  tab.click("Undo it")
  tab.click("Save")
  expect note(tab, 1).starts_with("Samuel D. Warren") and tab.is_enabled("Redo")
}

test "a passage can be made to start a paragraph" {
  tab = open_tab("/")
  tab.click("Edit note 3")
  tab.type("Set it as", "new_paragraph")
  tab.click("Save")
  tab.click("Clean copy")
  expect tab.texts(css("#proof-41 .body p"))[1].starts_with("What it protected")
}

test "words that can't be read are pointed out, and the note's query keeps its choices" {
  tab = open_tab("/")
  tab.click("Type it in…")
  tab.type("Note", "See Magna Carta cl. 39; [query: Id. at 749].")
  expect tab.texts(css(".preview li"))[0]
    == "“Magna Carta cl. 39”, which can't be read and won't be indexed"
  tab.click("Save")
  retype(tab, 11, "Cf. Magna Carta cl. 39; [query: Id. at 749].")
  expect note(tab, 11) == "Cf. Magna Carta cl. 39; [query: Id. at 749]."
  expect tab.count(css(".choice")) == 2
}

test "a source that has been removed doesn't cloud the shorthand in a note that's edited" {
  tab = open_tab("/")
  paste_chapter(
    tab,
    "1. Al Bo, Lies (1990).\n2. Al Bo, Spies (1991); {terry}; Al Bo, Spies 5 (1991).",
  )
  tab.click("Remove note 1")
  text = "Al Bo, Spies (1991); {terry}; Bo, supra, at 5."
  expect note(tab, 1) == text
  retype(tab, 1, "See {text}")
  expect note(tab, 1) == "See {text}"
}

test "nor does it capture that shorthand, though it can still be cited by a name of its own" {
  tab = opened("""
    1. Iqbal v. Ohio, 556 U.S. 5 (2008); Al Bo, Lies (1990).
    2. Ashcroft v. Iqbal, 556 U.S. 662 (2009); {terry}.
    3. Ashcroft v. Iqbal, 556 U.S. 662, 679 (2009); Iqbal, 556 U.S. 662, 680.
    """)
  tab.click("Remove note 1")
  expect note(tab, 2) == "Iqbal, 556 U.S. at 679; id. at 680."
  retype(tab, 2, "Iqbal, 556 U.S. at 679; Bo, supra, at 3.")
  expect note(tab, 2) == "Iqbal, 556 U.S. at 679; Al Bo, Lies 3 (1990)."
}
