test "a name is recognized however it's written" {
  written = each(
    "sean o'neill",
    "  SEÁN   O’NEILL ",
    "Sean ONeill",
    "Sean O Neill",
    "O'Neill, Sean",
    "Uncle Sean P. O'Neill",
    "Sean O'Neill-Baker",
    "Mr Se\u{200b}an O'Neill",
    "Ｓｅａｎ O'Neill",
    "Sean",
  )
  expect may_be_same_person("Seán O'Neill", written) and may_be_same_person(written, "Seán O'Neill")
}

test "differences that are each ignored are ignored together" {
  (barred, listed) = each(
    ("Sean O'Neill", "O Neill, Sean"),
    ("Sean O'Neill", "Mr Sean O´Neill"),
    ("Mary-Jane O'Neill", "O Neill, Maryjane"),
    ("Sean Patrick O'Neill", "Uncle Sean O'Neill"),
    ("Mr Sean O'Neill", "Dr Sean O'Neill"),
  )
  expect may_be_same_person(barred, listed) and may_be_same_person(listed, barred)
}

test "relatives and lookalikes aren't taken for each other" {
  expect not may_be_same_person(
    "Sean O'Neill",
    each("Mary O'Neill", "Sean Baker", "Seana O'Neill", "?"),
  )
  expect not may_be_same_person("Rick Diaz", "Grandma Diaz")
  expect not may_be_same_person("Jose Garcia Lopez", "Mrs Maria Garcia Lopez")
  expect not may_be_same_person("王伟", "王芳")
  expect not may_be_same_person("राम शर्मा", "रमा शर्मा")
  expect not may_be_same_person("H. Anna Lee", "Hannah Lee")
  expect not may_be_same_person("S. Smith", "John Smith")
  expect not may_be_same_person("John A. Smith", "John B. Smith")
}

test "names are only the same if their letters are" {
  expect are_same("Rosa Díaz", "rosa  diaz") and not are_same("Rosa Diaz", "Rosa M. Diaz")
}

// ## Drawn spellings
// Each part of a word is given with its accents and without.
type Part = (Text, Text)
type GivenName = sean | mary_jane | lukasz | ipek | jr
type Surname = o_neill | garcia_lopez | weiss | d_arcy | dang

fn GivenName.parts(self) -> List<Part> {
  match self {
    :sean => [("Seán", "Sean")]
    :mary_jane => [("Máry", "Mary"), ("Jane", "Jane")]
    :lukasz => [("Łukasz", "Lukasz")]
    :ipek => [("İpek", "Ipek")]
    :jr => [("J", "J"), ("Ř", "R")]
  }
}

fn Surname.parts(self) -> List<Part> {
  match self {
    :o_neill => [("Ó", "O"), ("Néill", "Neill")]
    :garcia_lopez => [("García", "Garcia"), ("López", "Lopez")]
    :weiss => [("Weiß", "Weiss")]
    :d_arcy => [("D", "D"), ("Ärcy", "Arcy")]
    :dang => [("Đặng", "Dang")]
  }
}

// What stands between the parts of a word.
table Joint        | text: Str {
  nothing          | ""
  space            | " "
  hyphen           | "-"
  dash             | " – "
  dot              | ". "
  apostrophe       | "'"
  curly_apostrophe | "’"
  acute            | "´"
  backtick         | "`"
  invisible        | "\u{200b}"
}

// What stands between words.
table Gap    | text: Str {
  space      | " "
  comma      | ", "
  hyphen     | "-"
  no_break   | "\u{a0}"
  underscore | "_"
}

type Case = usual | upper | lower
type Accents = composed | decomposed | dropped
data Style { case: Case, accents: Accents, joint: Joint }

table Title | text: Str {
  untitled  | ""
  mr        | "Mr. "
  doctor    | "DR "
  aunt      | "(aunt) "
}

table MiddleName | words: List<Text> {
  left_out       | []
  whole          | ["Kim"]
  initial        | ["K."]
}

data Spelling {
  given: Style,
  surname: Style,
  gap: Gap,
  title: Title,
  middle_name: MiddleName,
  is_surname_first: Bool,
}

fn Style.write(self, parts: [Part]) -> Text {
  word = parts
    .map(((accented, plain)) => match @accents {
      :composed => accented
      :decomposed => unicode.nfd(accented)
      :dropped => plain
    })
    .join(@joint.text)

  match @case {
    :usual => word
    :upper => unicode.upper(word)
    :lower => unicode.lower(word)
  }
}

fn Spelling.write(self, given: GivenName, surname: Surname) -> Text {
  var words: List<Text> = [@given.write(given.parts())]
  words.extend(@middle_name.words)
  words.insert(if @is_surname_first { 0 } else { words.size }, @surname.write(surname.parts()))
  "{@title.text}{words.join(@gap.text)}"
}

test "a bar holds across any mix of the differences that it ignores" (
  given: GivenName,
  surname: Surname,
  in_bar: Spelling,
  in_list: Spelling,
) {
  (barred, listed) = (in_bar.write(given, surname), in_list.write(given, surname))
  expect may_be_same_person(barred, listed)
}

test "no mix of them makes a bar stop a relative or a namesake" (
  given: [GivenName; 2],
  surnames: [Surname; 2],
  in_bar: Spelling,
  in_list: Spelling,
) {
  barred = in_bar.write(given[0], surnames[0])
  relative = in_list.write(given[1], surnames[0])

  // "DR Mary Jane Dang" may be "D.R. Mary Jane Dang", who has the initials of "J R Dang".
  is_by_title = given.has(:mary_jane) and given.has(:jr) and match_with_dots(barred, relative)
  expect may_be_same_person(barred, relative) == (given[0] == given[1] or is_by_title)
  expect not is_by_title
    or [in_bar, in_list][if given[0] == :jr { 1 } else { 0 }].title is :mr | :doctor
  expect may_be_same_person(barred, in_list.write(given[0], surnames[1]))
    == (surnames[0] == surnames[1])
}

test "a bar holds if any word is added to a name, on either side" (
  given: GivenName,
  surname: Surname,
  spelling: Spelling,
  before: Text,
  after: Text,
) {
  name = spelling.write(given, surname)
  longer = "{before} {name} {after}"
  expect may_be_same_person(name, longer) and may_be_same_person(longer, name)
}

test "a bar holds if a word is cut down to its initial" {
  (barred, listed) = each(
    ("Sean Patrick O'Neill", "Sean P. O'Neill"),
    ("Sean Patrick O'Neill", "O Neill, Sean P"),
    ("Sean O'Neill", "Mr S. O'Neill"),
    ("Иван Петров", "И. Петров"),
  )
  expect may_be_same_person(barred, listed) and may_be_same_person(listed, barred)
}

test "a bar holds across rarer apostrophes and accents" {
  (barred, listed) = each(
    ("Sa'id Ali Hassan", "Sa\u{2bf}id \u{2bf}Ali Hassan"),
    ("Igor Petrov", "Igor\u{2b9} Petrov"),
    ("Ya'ax Canul", "Ya\u{a78c}ax Canul"),
    ("Tatiana Orlova", "Tati\u{fe20}a\u{fe21}na Orlova"),
  )
  expect may_be_same_person(barred, listed) and may_be_same_person(listed, barred)
}

test "an initial stands for a given name that begins with it, and not for a relative's" (
  given: [GivenName; 2],
  surname: Surname,
  in_bar: Spelling,
  style: Style,
) {
  initial = given[1].parts()[0].1[..1]
  listed = "{initial}. {style.write(surname.parts())}"
  fits = given[0].parts()[0].1.starts_with(initial)

  // It may be taken for the Jane of Mary-Jane, or the Lopez of Garcia-Lopez, if that stands apart.
  later_parts = given[0].parts()[1..] + surname.parts()[1..]
  if not fits and later_parts.any(part => part.1.starts_with(initial)) { return }
  expect may_be_same_person(in_bar.write(given[0], surname), listed) == fits
}

test "no accent or punctuation mark in Unicode gets a name past a bar" {
  for code in 0..0x20000 {
    char = Char.of(code) else continue
    (category, script) = (unicode.category(char).label, unicode.script(char))
    is_mark = category.starts_with("P")
      or category == "Sk"
      or script == :inherited
      or (category == "Lm" and script == :common)
    if is_mark { expect may_be_same_person("Rick Vane", "Ri{char}ck Vane") }
  }
}

type Syllable = li | jo | an
type Syllables = List<Syllable> where 1 <= it.size <= 4

test "a name is only taken for one whose words have enough of each of its syllables" (
  apart: Syllables,
  joined: Syllables,
  title: Title,
) {
  name = "{apart.map(it => it.name).join(" ")} Smith"
  other = "{title.text}Smith, {joined.map(it => it.name).join("")}"
  has_enough = Syllable.all.all(s => joined.count(it => it == s) <= apart.count(it => it == s))
  expect may_be_same_person(name, other) == has_enough
  expect may_be_same_person(other, name) == has_enough
}

test "a bar holds if a whole word is repeated, however it's written" (
  given: GivenName,
  surname: Surname,
  in_bar: Spelling,
  in_list: Spelling,
  style: Style,
) {
  barred = in_bar.write(given, surname)
  for parts in [given.parts(), surname.parts()] {
    expect may_be_same_person(barred, "{in_list.write(given, surname)} {style.write(parts)}")
  }
}

// ## Initials that have no dots

// Many of these begin with the letters of another, and "Mr" and "Dr" may be titles or initials.
type Word = rick | james | david | moss | r | j | rj | jr | rr | jd | rjm | mr | dr
type Words = List<Word> where 1 <= it.size <= 4

fn each_letter_begins_another(word: Str, others: [Text]) -> Bool {
  var unused = others.map(it => it[0])
  for letter in word.bytes { _ = unused.remove(unused.find(letter) else return false) }
  true
}

// The name with dots in every choice of the words that may be initials, including none.
fn with_dots(words: [Text], others: [Text]) -> List<Text> {
  var ways: List<Text> = [""]
  for word in words {
    var spellings: List<Text> = [word]
    if each_letter_begins_another(word, others) {
      spellings.push(word.bytes.map(letter => "{Char(letter)}.").join(""))
    }

    ways = ways.flat_map(way => spellings.map(spelling => "{way} {spelling}"))
  }

  ways
}

fn match_as_written(name: Str, other: Str) -> Bool {
  is_within(words_of(name), words_of(other)) or is_within(words_of(other), words_of(name))
}

fn match_with_dots(name: Str, other: Str) -> Bool {
  (words, others) = (words_of(name), words_of(other))
  with_dots(words, others).any(one => with_dots(others, words).any(it => match_as_written(one, it)))
}

test "words that may be initials count as they would with dots, and nothing else changes" (
  pairs: [(Words, Words); 20],
  is_in_capitals: Bool,
) {
  for (in_bar, in_list) in pairs {
    (barred, listed) = (in_bar.map(it => it.name).join(" "), in_list.map(it => it.name).join(" "))
    expect may_be_same_person(if is_in_capitals { barred.upper_ascii() } else { barred }, listed)
      == match_with_dots(barred, listed)
  }
}

// The letters of "Mr" begin "Moss" and "Rick", and the initials "DR" look like a title.
test "a bar holds if given names are cut to their initials and run together" (
  title: Title,
  gap: Gap,
  style: Style,
  is_surname_first: Bool,
) {
  (given, letters) =
    each(("Rick James", "RJ"), ("David Rick", "DR"), ("Éva Émile Rose", "EER"), ("Иван Пётр", "ИП"))
  initials = style.write(letters.chars.map(letter => ("{letter}", "{letter}")))
  for surname in ["Vane", "Moss", "Diaz"] {
    short = if is_surname_first { [surname, initials] } else { [initials, surname] }
    (barred, listed) = ("{given} {surname}", "{title.text}{short.join(gap.text)}")
    expect may_be_same_person(barred, listed) and may_be_same_person(listed, barred)
  }
}

test "a short word is only taken for initials if each letter has a word of its own" {
  (barred, listed, is_stopped) = each(
    ("MJ Smith", "Mary Jane Smith", true),
    ("Adam Lee Vane", "Al Vane", true),
    ("Rick James Vane", "RJV", true),
    ("RJ Vane Senior", "J. R. Vane", true),
    ("DR Mary Jane Dang", "J R Dang", true),
    ("Mr R. Vane", "Mr Sam Vane", true),
    ("Mr Rick Vane", "Mr Sam Vane", false),
    ("Li Wang", "Lili Wang", false),
    ("Alan Nunez Diaz", "Ana Diaz", false),
    ("Rick James Vane", "RK Vane", false),
    ("Rick James Vane", "RR Vane", false),
  )
  expect may_be_same_person(barred, listed) == is_stopped
  expect may_be_same_person(listed, barred) == is_stopped
}

test "a word may be initials in one place and not in another" {
  expect may_be_same_person("Mrs Rev", "Mr S Mr")
  expect may_be_same_person("M Ms D RJM", "S RR J Mr")
}

test "a name that's full of possible initials is still told from a relative's" {
  many = "RJ JR ".repeat(15)
  expect may_be_same_person("Rick James Moss", "Mr {many}Moss")
  expect not may_be_same_person("Rick James Moss", "Mr {many}Diaz")
}

// If a change catches one of these, take it out of README.md too.
test "the forms that README.md says get past a bar do" {
  (barred, listed) = each(
    ("Rick Vane", "RJ Vane"),
    ("Rick Vane", "R. J. Vane"),
    ("Rick Vane", "R. Vane Jr"),
    ("Rick James Vane", "Rick Vane Jr"),
    ("Rick James Vane", "Uncle Rick"),
    ("Rick James Vane", "RJVane"),
    ("Rick James Vane", "RickJ Vane"),
    ("Rick J. Vane", "R. James Vane"),
    ("RJ Vane", "JR Vane"),
    ("Rick James Vane", "Ricky Vane"),
    ("Rick James Vane", "Rick Vain"),
    ("Rick James Vane", "Rick V\u{430}ne"),
  )
  expect not may_be_same_person(barred, listed)
}
