// What's kept in the browser between visits.
import json { Json }
import ./parse/tracing { count_unread }
import ./rules/chapter { Chapter }
import ./rules/house { HouseRules }

// Only a desk that an older page saved lacks `counts_unread`.
pub type Desk {
  pub readonly chapter: Chapter,
  pub readonly rules: HouseRules = HouseRules {},
  counts_unread: Bool = false,
}
  // What's stored may have been changed by hand, and one that breaks this is set aside.
  // allow(slow-guard): it only compares pairs of pages, and a chapter has hundreds at most.
  claim @chapter.is_sound()

pub Desk is Json

pub fn Desk.new(take chapter: Chapter, rules: HouseRules = HouseRules {}) -> Desk {
  proved require chapter.is_sound()
  claim result.chapter == old chapter and result.rules == rules and result.counts_unread

  Desk { chapter, rules, counts_unread: true }
}

pub fn read_desk(text: Str) -> Desk? {
  // Whatever this page saves opens again, and is just as it was.
  claim every saved: Desk {
    if saved.counts_unread and json.spells(text, saved) { result == saved }
  }

  // An older chapter's unread words are counted once, and not at every visit.
  claim if result is some(desk) { desk.counts_unread }

  desk = try json.try_decode<Desk>(text)
  if desk.counts_unread { return desk }
  var chapter = copy desk.chapter
  count_unread(edit chapter)
  Desk(chapter, desk.rules)
}
