// The page never drops the editor's work without a word.
import test_tabs { BrowserTab, css, open_tab, wait }
import ../helpers/tabs { figures, note }

with test_tabs

const question = "Discard your edit?"
const notice = "Your saved chapter couldn't be read."

test "Escape asks before it discards a changed edit" {
  tab = open_tab("/")
  tab.click("Edit note 3")
  tab.type("Note", "Id. at 206.")
  tab.press("escape")
  expect tab.is_visible(question)
  tab.click("Keep editing")
  expect tab.value("Note") == "Id. at 206."
}

// Saves some work, damages what's stored, and returns that.
fn damage(tab: BrowserTab, change: fn(Text) -> Text) -> Text {
  tab.click("Remove note 1")
  damaged = change(tab.stored(:local, "desk") else panic("it's saved"))
  tab.store(:local, "desk", damaged)
  damaged
}

test "a save that can't be read is reported, and can be downloaded" {
  tab = open_tab("/")
  damaged = damage(tab, text => text[..text.size - 20])
  tab.reload()
  expect figures(tab) == "11 11 1 1 10" and tab.is_visible(notice)
  tab.click("Download it")
  expect tab.downloads()[0].text() == damaged
  tab.click("Dismiss this notice")
  expect not tab.is_visible(notice)
}

test "Escape asks just if some field is changed, and only a yes discards it" {
  set_time_limit(120s)
  tab = open_tab("/")
  for (field, typed) in [("Note", "Id. at 9."), ("Passage", "Words."), ("Set it as", "heading")] {
    tab.click("Edit note 3")
    was = tab.value(field)
    tab.type(field, typed)

    // Escape declines the question too, however often it's pressed.
    for _ in 0..3 {
      tab.press("escape")
      expect tab.is_visible(question)
      tab.press("escape")
      expect not tab.is_visible(question) and tab.value(field) == typed
    }

    tab.press("escape")
    tab.click("Discard")
    expect tab.count(css("dialog")) == 0 and tab.is_disabled("Undo")

    tab.click("Edit note 3")
    expect tab.value(field) == was
    tab.type(field, typed)
    tab.type(field, was)
    tab.press("escape")
    expect tab.count(css("dialog")) == 0
  }
}

test "whatever is wrong with a save, the notice and its text last until it's dismissed" {
  set_time_limit(120s)
  tab = open_tab("/")
  for (part, damaged_part) in [
    (`"source":9`, `"source":99`),
    (`"number":43`, `"number":42`),
    (`"kind":"case"`, `"kind":"é\n  treaty"`),
    (`{"chapter"`, ` “chapter”`),
  ] {
    expect not tab.is_visible(notice)
    damaged = damage(tab, text => text.replace(part, damaged_part))
    tab.reload()

    // It outlasts reloads, and work that's saved over it.
    for step in 0..4 {
      expect tab.is_visible(notice)
      tab.click("Download it")
      expect tab.downloads().last()?.text() == damaged
      if step == 1 { tab.click("Remove note 2") } else { tab.reload() }
    }

    expect note(tab, 2) == "Id. at 205."
    tab.click("Dismiss this notice")
    tab.reload()
  }

  expect not tab.is_visible(notice) and tab.stored(:local, "desk.unread") is not none
}

test "an empty save is reported too, and that can be dismissed when the storage is full" {
  tab = open_tab("/")
  _ = damage(tab, _ => "")
  tab.reload()
  expect tab.is_visible(notice)
  tab.set_storage_full(true)
  tab.click("Dismiss this notice")
  expect not tab.is_visible(notice)
}

test "the notice is in sight, wherever the page was scrolled to" {
  tab = open_tab("/")
  tab.resize(1280, 800)
  tab.click("Remove note 19")
  tab.store(:local, "desk", "?")
  tab.reload()
  wait(2s)
  expect 0.0 < tab.bounding_box(css(".unreadable")).y < 740.0
}
