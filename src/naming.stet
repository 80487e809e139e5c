// Gives out the names of a puzzle's variables, words and characters, so that no two can be
// confused.
import unicode
import ./line { Line }
import ./puzzle { Formula, Kind, Puzzle }

const reserved: List<Text> = [
  "I", "and", "or", "not", "but", "that", "whether", "the", "now", "from", "nothing", "narrator",
  "title", "story", "choose", "deal", "pick", "given", "ask", "meanwhile",
]

pub fn add_variable(edit puzzle: Puzzle, line: Line, name: Str, kind: Kind) {
  add_name(edit puzzle, line, name)
  index = puzzle.hidden.parts.size
  puzzle.hidden.parts.push(Formula { term: :variable(index), kind, text: name, line: line.number })
}

// Returns the word's value, and adds it to the puzzle if it's new.
pub fn word_number(edit puzzle: Puzzle, line: Line, word: Str) -> Int {
  if puzzle.words.position(word) is some(number) { return number }
  add_name(edit puzzle, line, word)
  puzzle.words.add(word)
  puzzle.words.size - 1
}

// Fails if the name is a keyword, or looks like any that the puzzle already has.
pub fn add_name(edit puzzle: Puzzle, line: Line, name: Str) {
  look = look_of(name)
  if look.is_empty() { fail line.mistake("this line has an invisible character") }
  if reserved.has(look) {
    fail line.mistake("`{name}` is a keyword, so it can't be a name")
  }

  earlier = puzzle.names_by_look.put(look, name) else return
  if earlier == name {
    fail line.mistake("`{name}` is already the name of something else")
  }

  fail line.mistake("`{name}` looks like an earlier name, but differs in a way that can't be seen")
}

// Leaves out invisible characters, and spells each accent in one way.
fn look_of(name: Str) -> Text {
  unicode.nfc(unicode.split_where(name, unicode.is_default_ignorable).join(""))
}
