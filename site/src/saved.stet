// What's kept in the browser between visits.
import json { Json }
import ./parse/tracing { count_unread }
import ./rules/chapter { Chapter, Reference }
import ./rules/house { HouseRules }

pub data Desk { chapter: Chapter, rules: HouseRules = HouseRules {} }
pub Desk is Json

// What's stored may have been changed by hand, and one that doesn't hold together is set aside.
pub fn read_desk(text: Str) -> Desk? {
  var desk = try json.try_decode<Desk>(text)
  if not is_sound(desk.chapter) { return none }
  count_unread(edit desk.chapter)
  desk
}

fn is_sound(chapter: Chapter) -> Bool {
  chapter.references().all(reference => has_its_sources(reference, chapter.sources.size))
}

fn has_its_sources(reference: Reference, count: Int) -> Bool {
  match reference.target {
    :source(cite, _) => cite.source < count
    :query(query) => query.choices.all(choice => choice.source < count)
    :notes(_) | :unread => true
  }
}
