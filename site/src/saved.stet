// What's kept in the browser between visits.
import json { Json }
import ./rules/chapter { Chapter }
import ./rules/house { HouseRules }
import ./upgrading/older_opinions { add_opinions }
import ./upgrading/older_unread { count_unread }

// Only a desk that an older page saved lacks `has_opinions` or `counts_unread`.
pub type Desk {
  pub readonly chapter: Chapter,
  pub readonly rules: HouseRules = HouseRules {},
  counts_unread: Bool = false,
  has_opinions: Bool = false,
}
  // What's stored may have been changed by hand, and one that breaks this is set aside.
  // allow(slow-guard): it only compares pairs of pages, and a chapter has hundreds at most.
  claim @chapter.is_sound()

pub Desk is Json

pub fn Desk.new(take chapter: Chapter, rules: HouseRules = HouseRules {}) -> Desk {
  proved require chapter.is_sound()
  claim result.chapter == old chapter and result.rules == rules and result.is_up_to_date()

  Desk { chapter, rules, counts_unread: true, has_opinions: true }
}

fn Desk.is_up_to_date(self) -> Bool { @counts_unread and @has_opinions }

pub fn read_desk(text: Str) -> Desk? {
  // Whatever this page saves opens again, and is just as it was.
  claim every saved: Desk {
    if saved.is_up_to_date() and json.spells(text, saved) { result == saved }
  }

  // An older chapter is brought up to date once, and not at every visit.
  claim if result is some(desk) { desk.is_up_to_date() }

  desk = try json.try_decode<Desk>(text)
  if desk.is_up_to_date() { return desk }
  var chapter = copy desk.chapter
  if not desk.counts_unread { count_unread(edit chapter) }
  if not desk.has_opinions { add_opinions(edit chapter) }
  Desk(chapter, desk.rules)
}
