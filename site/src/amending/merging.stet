// Makes two rows one.
import ../print/wording { in_full, plain }
import ../rules/addresses { before_scheme }
import ../rules/chapter { Chapter, Page }
import ../rules/endings { bare }
import ../rules/library { take_over }
import ../rules/likeness { could_be_one_name }
import ../rules/merges { follow_merges }
import ../rules/source { Merged, Source, SourceId }
import ../rules/text { spelling_key }
import ./amended { is_page_within, keeps_meanings, keeps_page }
import ./settling { settle }

// A code's section or a rule merges only with the same one. We can't tell which code another name
// such as "I.R.C." is for, so there the editor's word is taken.
pub fn can_merge(a: Source, b: Source) -> Bool {
  if not a.has_sections() and not b.has_sections() { return true }
  is_one_code =
    could_be_one_name(a.title, b.title) or not a.is_legislation() or not b.is_legislation()
  a.has_sections() and b.has_sections() and a.start == b.start and is_one_code
}

// Whether they differ in volume, first page or edition, so that a page of one may not be the
// other's.
pub fn are_paged_apart(a: Source, b: Source) -> Bool {
  spelling_key(a.volume) != spelling_key(b.volume)
    or a.start != b.start
    or printing(a) != printing(b)
}

// A work with no volume of its own is told by its numbers, as in "4 Blackstone", and by the
// parentheses that give its date or edition. So is a filing, which has its case's volume.
fn printing(source: Source) -> List<Text> {
  if not source.volume.is_empty() and not source.is_filing() { return [] }
  row = before_scheme(plain(in_full(bare(source))), " ")
  numbers = row.words().list().filter(word => word[0].is_digit()).map(word => word.trim_suffix(","))
  dates = row.split_text("(")[1..].map(part => part.cut(')').0).filter(part => {
    part.bytes.any(byte => byte.is_digit()) or part.contains(" ed.")
  })

  (numbers + dates).map(spelling_key)
}

// `kept` gains the references of `other`, with their pinpoints if those carry over.
pub fn merge(edit chapter: Chapter, kept: SourceId, other: SourceId, pins_carry: Bool) {
  require kept != other and can_merge(chapter.sources[kept], chapter.sources[other])
  claim if (old chapter).is_sound() { chapter.is_sound() }
  claim any sources: List<Source> {
    is_joined(old chapter.sources, sources, kept, other, pins_carry)
      and keeps_meanings(old chapter, chapter, :merges(sources))
  }

  join(edit chapter.sources, kept, other, pins_carry)
  pass_on(edit chapter)
  settle(edit chapter, kept)
}

// Whether `other` now leads to `kept`, and no source that stood by itself leads anywhere. Pinpoints
// are only dropped if the editor said so, and then they are wherever the two are paged apart.
spec fn is_joined(
  was: [Source],
  now: [Source],
  kept: SourceId,
  other: SourceId,
  pins_carry: Bool,
) -> Bool {
  now.size == was.size
    and now[other].merged is some(merged)
    and merged.into == kept
    and merged.keeps_pins == (pins_carry or not are_paged_apart(was[other], was[kept]))
    and every id, source in was {
      id == other or source.merged is not none or now[id].merged is none
    }
}

pub fn pass_on(edit chapter: Chapter) {
  claim keeps_meanings(old chapter, chapter, :merges(chapter.sources))
  claim chapter.sources == old chapter.sources
    and if (old chapter).is_sound() { chapter.is_sound() }

  for edit page in chapter.pages { pass_on_in(edit page, chapter.sources) }
}

fn pass_on_in(edit page: Page, sources: List<Source>) {
  claim keeps_page(old page, page, :merges(sources)) and is_page_within(page, sources.size)

  for edit passage in page.passages {
    if edit passage.note is some(note) { follow_merges(edit note, sources) }
  }
}

fn join(edit sources: List<Source>, kept: SourceId, other: SourceId, pins_carry: Bool) {
  proved require kept != other
  claim is_joined(old sources, sources, kept, other, pins_carry)

  (wording, lost) = (copy sources[kept], copy sources[other])
  take_over(edit sources[kept], lost)
  if sources[kept].editor_name.is_empty() and sources[kept].takes_name() {
    sources[kept].editor_name = lost.editor_name
  }

  // What was merged into the other goes along with it.
  for id in 0..sources.size {
    if id != other and sources[id].merged?.into != other { continue }
    is_carried = pins_carry and (id == other or sources[id].merged?.keeps_pins == true)
    keeps_pins = is_carried or not are_paged_apart(sources[id], wording)
    sources[id].merged = Merged { into: kept, keeps_pins }
  }
}
