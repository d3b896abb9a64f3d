// Names, and when two of them may be the same person's.
import text_search
import unicode

// A form shows the message that follows a `where`.
pub type Name = Text
  where not it.is_blank() and it.char_count() <= 100, "Enter a name of up to 100 characters."

pub fn trimmed(name: Name) -> Name { Name.of(unicode.trim(name)) else name }

// A name's words, without case, accents or punctuation.
fn words_of(name: Str) -> List<Text> {
  var visible = ""
  for char in text_search.fold(unicode.nfkc(name)).chars {
    if not is_overlooked(char) { visible.push_char(char) }
  }

  pieces = unicode.split_where(visible, char => char == '_' or not unicode.is_word_char(char))
  pieces.filter(piece => not piece.is_empty()).map(piece => Text(piece))
}

// Unicode counts some apostrophes as letters, and `fold` only knows the usual accents. A mark that
// belongs to one script, such as a Hindi vowel, is part of the name.
fn is_overlooked(char: Char) -> Bool {
  if Int(char) < 128 { return char == '\'' }
  char is '’' | '\u{a78b}' | '\u{a78c}'
    or unicode.is_default_ignorable(char)
    or unicode.script(char) == :inherited
    or (unicode.script(char) == :common and unicode.category(char) == :modifier_letter)
}

// Names that are the same have the same letters, so an index can find them by this.
pub fn letters_of(name: Str) -> Text { words_of(name).join("") }

// Whether they differ only in case, accents, punctuation or spacing.
pub fn are_same(name: Str, other: Str) -> Bool {
  claim if name == other { result }
  claim result == (letters_of(name) == letters_of(other))

  name == other or letters_of(name) == letters_of(other)
}

// A bar goes by this, so it errs toward a match: the words may come in any order, and either name
// may have more of them, or cut some to their initials, with or without dots. A wrong match costs a
// call to the office, and a missed one far more.
pub fn may_be_same_person(name: Str, other: Str) -> Bool {
  claim if name == other or are_same(name, other) { result }

  (words, other_words) = (words_of(name), words_of(other))
  if words.join("") == other_words.join("") { return true }

  other_readings = readings(other_words, words)
  readings(words, other_words)
    .any(one => other_readings.any(another => is_within(one, another) or is_within(another, one)))
}

// Each word that's read both ways doubles the work, so after four, the rest are read as initials.
const max_readings = 16

// A name as it's written, and with words such as "RJ" taken apart into initials. Each is read both
// ways, since in "Mr RJ Moss" the title's letters may begin "Moss" and "Rick".
fn readings(words: [Text], others: [Text]) -> List<List<Text>> {
  var ways: List<List<Text>> = [[]]
  for word in words {
    if not may_be_initials(word, others) {
      for edit way in ways { way.push(word) }
      continue
    }

    apart = ways.map(way => way + letter_by_letter(word))
    ways = if ways.size < max_readings { ways.map(way => way + [word]) + apart } else { apart }
  }

  if not ways.has(words) { ways.push(words) }
  ways
}

// Whether each of its letters begins a different one of `others`.
fn may_be_initials(word: Str, others: [Text]) -> Bool {
  if not 1 < word.char_count() <= others.size { return false }
  letters = letter_by_letter(word)
  letters.all(letter => {
    letters.count(it => it == letter) <= others.count(it => it.starts_with(letter))
  })
}

fn letter_by_letter(word: Str) -> List<Text> { word.chars.map(letter => "{letter}") }

const titles: List<Text> = [
  "mr", "mrs", "ms", "miss", "mx", "dr", "prof", "rev", "sir", "aunt", "auntie", "uncle", "cousin",
  "grandma", "granny", "nana", "grandpa", "grandad",
]

// A title is overlooked, unless that leaves one word: "Grandma Diaz" isn't every Diaz.
fn is_within(words: [Text], others: [Text]) -> Bool {
  untitled = words.filter(word => not titles.has(word))
  pieces = others + words.filter(word => is_initial(word, words, others))
  can_be_spelled(words, pieces)
    or (2 <= untitled.size < words.size and can_be_spelled(untitled, pieces))
}

// Whether it can stand for one of `others` that `words` lacks: "S. Smith" isn't every Smith.
fn is_initial(word: Str, words: [Text], others: [Text]) -> Bool {
  word.char_count() == 1
    and unicode.upper(word) != word
    and others.any(it => it.starts_with(word) and not words.has(it) and not titles.has(it))
}

// Whether whole pieces, in any order, make up just the letters of `words`. Going by letters lets
// "O Neill" stand for "O'Neill" wherever it comes in a name.
fn can_be_spelled(words: [Text], pieces: [Text]) -> Bool {
  letters = words.join("")
  var supply = Map<Text, Int>()
  for piece in pieces {
    if letters.contains(piece) { supply.get_or_insert(piece, 0) += 1 }
  }

  // Rationing them all at once could take exponential time. One at a time errs toward a match.
  supply.size > 0 and supply.all((piece, _) => has_enough_of(piece, supply, words, letters))
}

// Whether there's a spelling that doesn't run out of this piece: one "Li" doesn't make a "Lili".
// A whole word may be repeated, so the supply is renewed between words.
fn has_enough_of(rationed: Str, supply: Map<Text, Int>, words: [Text], letters: [u8]) -> Bool {
  // The fewest uses of it that reach each letter, or none if nothing does.
  var uses = List<Int?>.filled(letters.size + 1, none)
  uses[0] = 0
  var start = 0
  for word in words {
    if uses[start] is not none { uses[start] = 0 }
    for at in start..start + word.size {
      so_far = uses[at] else continue
      for piece, count in supply {
        if not letters[at..].starts_with(piece) { continue }
        if piece == rationed and so_far == count { continue }
        (end, used) = (at + piece.size, if piece == rationed { so_far + 1 } else { so_far })
        uses[end] = min(used, uses[end] else used)
      }
    }

    start += word.size
  }

  uses[letters.size] is not none
}
