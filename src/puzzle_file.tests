import ./worlds { Worlds }

pub const everything = """
  title No. #1
  story Once,
  story twice.
  # A comment
  choose x from -1..1, 5  # Another
  deal a, b from 9..10, ♥
  pick month, day from May 1,  # The list goes on.
    June 2
  given x != 0
  Ann sees a, x > 1
  Íñigo sees nothing
  Ann wonders whether b = 10
  ask b
  Ann: I don't know the answer
  meanwhile Íñigo: I know that Ann knows whether a = ♥
  narrator: max(day, 1) = 2
  """

pub fn mistake_in(source: Str) -> Text {
  _ = parse(source) catch e { return "{e.line else 0}: {e.message}" }
  "none"
}

test "every kind of line is read" {
  puzzle = parse(everything)
  expect puzzle.title == "No. #1" and puzzle.story == ["Once,", "twice."]
  expect puzzle.hidden.text() == "x, a, b, month, day" and puzzle.question.text() == "b"
  expect puzzle.words.keys() == ["9", "10", "♥", "May", "June"]
  expect puzzle.characters.map(character => character.sees.text()) == ["a, x > 1", ""]
  expect puzzle.dialogue.map(round => round.statements.map(said => said.speaker else -1))
    == [[0, 1], [-1]]
  expect Worlds.new(puzzle.space, puzzle.givens).all.count() == 3 * 6 * 2
}

test "a mistake is reported with its line" {
  expect mistake_in("") == "0: the puzzle needs an `ask` line"
  expect mistake_in("\n# a\nchoose x from 2..1") == "3: 2..1 is empty"
  expect mistake_in("choose x, x from 1") == "1: `x` is already the name of something else"
  expect mistake_in("choose x from x") == "1: `x` is already the name of something else"
  expect mistake_in("choose x from I, II") == "1: `I` is a keyword, so it can't be a name"
  expect mistake_in("deal a, b from 1") == "1: there aren't enough cards to deal"
  expect mistake_in("pick a, b from 1 2, 3") == "1: expected a number or a word, but the line ends"
  expect mistake_in("pick a from 1 2") == "1: expected the end of the line, but found `2`"
  expect mistake_in("chose x")
    == "1: expected `:`, `sees` or `wonders` after `chose`, but found `x`"
  expect mistake_in("Ann: 1 = 1") == "1: `Ann` needs a `sees` line above"
  expect mistake_in("meanwhile narrator: 1 = 1") == "1: `meanwhile` needs a statement above it"
  expect mistake_in("narrator: 1 = 1\ngiven 1 = 1") == "2: this has to come before the dialogue"
  expect mistake_in("narrator: I know 1") == "1: only a character can say `I`"
  expect mistake_in("A sees 1\nA wonders that 1 = 1") == "2: write `whether` in place of `that`"
  expect mistake_in("ask 1\nask 2") == "2: the puzzle already has an `ask` line"
  expect mistake_in("title \u{1b}[2J") == "1: this line has a control character"
  expect mistake_in(each("choose x, y from 1..65536", "choose x from -9..9223372036854775807"))
    == "1: there are more than 4,294,967,294 worlds to number"
}

test "very deep nesting is a mistake, and not a crash" {
  opening = each("(", "-", "not ", "abs(", "I know whether ")
  expect mistake_in("A sees 1\nA: {opening.repeat(400)}") == "2: this is nested too deeply"
  expect mistake_in("A sees 1\nA: {opening.repeat(5000)}") == "2: {too_long}"
  expect mistake_in("A sees 1\nask 1\nA: {"I know that (".repeat(40)}1 = 1{")".repeat(40)}")
    == "none"
}

test "a damaged file is read or refused, without a panic" (position: u16, new_byte: u8?) {
  var bytes = copy everything.bytes
  at = Int(position) % bytes.size
  if new_byte is some(byte) { bytes[at] = byte } else { bytes.truncate(at) }
  _ = mistake_in(bytes.utf8_lossy())
}

pub fn world_count(source: Str) -> Int {
  puzzle = parse(source)
  Worlds.new(puzzle.space, puzzle.givens).all.count()
}

const too_long = "this line is too long, with more than 5,000 characters apart from spaces"

test "a line with 20,000 `or`s is a mistake, and not a crash" {
  line = "narrator: Ann knows y too{" or x = 1".repeat(20_000)}"
  expect mistake_in("choose x, y from 1..2\nAnn sees x\nask x\n{line}") == "4: {too_long}"
}

// Each has an N where a number can go. The limit counts é as one character, though it has two
// bytes.
const limited_lines: List<Text> = [
  "given é > N",
  "B sees é,\n  # A comment\n\n  N",
  "A wonders\té\u{a0}+ N",
  "ask N,\n  é",
  "A: I know é + N",
  "narrator: max(é,\n  N) = 1",
  "meanwhile A: é = N",
  "picky sees N",
]

// Pads the line's number with zeros, until it has this many characters apart from spaces and
// comments.
fn padded(line: Str, length: Int) -> Text {
  own = line.replace("# A comment", "").char_list().count(c => not c.is_space())
  line.replace("N", "{"0".repeat(length - own)}1")
}

test "any line with a formula can have 5,000 characters, and no more" {
  line = each(limited_lines)
  above = if line.starts_with("meanwhile") { "A: é = 1" } else { "" }
  below = if line.starts_with("ask") { "" } else { "ask é" }
  source = "choose é from 1..2\nA sees é\n{above}\nLINE  # Not counted\n{below}"
  expect mistake_in(source.replace("LINE", padded(line, 5000))) == "none"
  expect mistake_in(source.replace("LINE", padded(line, 5001))) == "4: {too_long}"
}

test "prose and draws can have any length" {
  line = each("title N", "story N", "choose x from 2,\n N", "deal x from N", "pick x from N")
  expect mistake_in("{padded(line, 20_000)}\nask 1") == "none"
}
