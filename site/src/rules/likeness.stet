// Whether two names could be one, which writers cut short and abbreviate in different ways.
import unicode
import ./text { without_marks }

// "Twombly" and "Bell Atl. Corp. v. Twombly" could both be "Bell Atlantic Corporation v. Twombly".
pub fn could_be_one_name(a: Str, b: Str) -> Bool {
  if a == b { return true }
  (first, second) = (words_of(a), words_of(b))
  is_within(first, second) or is_within(second, first)
}

data Word { letters: Text, is_abbreviated: Bool }

const versus = Word { letters: "v", is_abbreviated: false }
const punctuation = ascii_set(".,:;'\"()[]")

// Each of the initials in "U.S." or "FCC" is a word.
fn words_of(name: Str) -> List<Word> {
  is_all_capitals = name == name.upper_ascii() and name.has(' ')
  var words = List<Word>()
  for word in without_marks(name).replace("‘", "'").replace("’", "'").words() {
    letters = word.bytes.filter(byte => not punctuation.has(byte)).utf8_lossy()
    if letters is "" | "&" | "and" | "et" | "al" { continue }
    if letters is "v" | "V" | "vs" {
      words.push(versus)
    } else if letters.bytes.all(byte => byte is 'A'..='Z')
        and (word.has('.') or not is_all_capitals) {
      for at in 0..letters.size {
        words.push(Word { letters: letters[at..at + 1].lower_ascii(), is_abbreviated: true })
      }
    } else {
      is_abbreviated = word.has('.') or word.has('\'')
      words.push(Word { letters: unicode.lower(letters), is_abbreviated })
    }
  }

  words
}

// Whether `long` has all the words of `short`, in their order. It may only abbreviate one that goes
// straight on from another, or "Cole" would be found in "Acme Co."
fn is_within(short: [Word], long: [Word]) -> Bool {
  var rest = long, goes_on = false
  for word in short {
    is_next = goes_on and rest.first() is some(next) and stands_for(next, word)
    at = if is_next {
      0
    } else {
      rest.find_where(it => stands_for(word, it)) else return false
    }

    (rest, goes_on) = (rest[at + 1..], word != versus)
  }

  true
}

// An abbreviation has a word's first letter, and some of the others in their order.
fn stands_for(short: Word, long: Word) -> Bool {
  if not short.is_abbreviated { return short.letters == long.letters }
  var rest = long.letters.bytes
  for letter in short.letters.bytes { rest = rest.cut(letter).1 else return false }
  short.letters[0] == long.letters[0]
}
