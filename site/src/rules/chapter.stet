// A chapter as the editor has it.

pub type Setting = heading | new_paragraph | run_on

// A passage's own words, on either side of the call to its note.
pub data Prose { setting: Setting = :run_on, before: Text = "", after: Text = "" }
