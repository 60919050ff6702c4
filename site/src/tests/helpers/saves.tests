// Desks as older pages saved them.

// Words that can't be read didn't count as a source yet, and no form could be kept.
pub const saved_before_unread_words: Str = embed "saved_before_unread_words.json"

// References didn't have opinions yet.
pub const saved_before_opinions: Str = embed "saved_before_opinions.json"

// The page read none of the acts, addresses, opinions or quotations in this one rightly.
pub const saved_with_misreadings: Str = embed "saved_with_misreadings.json"
