// What's on the editor's desk, and everything that follows from it.
import ./print/edition { typeset }
import ./print/tally { tally }
import ./rules/authorities { table_of_authorities }
import ./rules/house { HouseRules }
import ./sample { sample_chapter }

pub var chapter = sample_chapter()
pub var rules = HouseRules {}

pub live edition = typeset(@chapter, @rules)
pub live citations = @edition.citations()
pub live counts = tally(@citations)
pub live authorities = table_of_authorities(@chapter)
