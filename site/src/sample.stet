// The chapter that's on the desk until the editor pastes her own.
import ./parse/manuscript { read_manuscript }
import ./parse/tracing { trace }
import ./rules/chapter { Chapter }

pub const sample_text: Str = embed "sample.txt"

pub fn sample_chapter() -> Chapter {
  claim result.is_sound()

  trace(read_manuscript(sample_text)) catch e { panic("the sample can't be read: {e.message}") }
}
