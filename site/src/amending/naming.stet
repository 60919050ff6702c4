// The editor's own short name and kind for a source.
import ../parse/marks { tidy }
import ../rules/chapter { Chapter }
import ../rules/source { Kind, Source, SourceId }
import ./amended { keeps_meanings }
import ./settling { settle }

// With a blank name, the source goes by the author's or the page's.
pub data Label { kind: Kind, name: Text = "" }

// One that's refiled as legislation keeps any name that it has, so that no note changes.
pub fn may_name(source: Source, kind: Kind) -> Bool {
  source.takes_name() and not kind.is_legislation()
}

pub fn labeled(source: Source, label: Label) -> Source {
  Source {
    ..source,
    editor_name: if may_name(source, label.kind) { tidy(label.name) } else { source.editor_name },
    filed_as: if label.kind == source.kind { none } else { label.kind },
  }
}

pub fn relabel(edit chapter: Chapter, id: SourceId, label: Label) {
  claim keeps_meanings(old chapter, chapter, :nothing)
  claim if (old chapter).is_sound() { chapter.is_sound() }

  // A change of kind touches no note, and nothing of the source but where it's filed.
  spec was = (old chapter).sources[id]
  claim if tidy(label.name) == was.editor_name or not may_name(was, label.kind) {
    chapter.pages == old chapter.pages
      and chapter.sources[id] == Source { ..was, filed_as: chapter.sources[id].filed_as }
      and chapter.sources[id].filed_kind() == label.kind
  }

  source = labeled(chapter.sources[id], label)
  is_renamed = source.editor_name != chapter.sources[id].editor_name
  chapter.sources[id] = source
  if is_renamed { settle(edit chapter, id) }
}
