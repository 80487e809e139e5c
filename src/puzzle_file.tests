import tasks
import ./helpers { describe_survivors }
import ./space
import ./wording
import ./worlds { Worlds }

const everything = """
  title No. #1
  story Once,
  story twice.
  # A comment
  choose x from -1..1, 5  # Another
  deal a, b from 9..10, ♥
  pick month, day from May 1,  # The list goes on.
    June 2
  given x != 0
  Ann sees a, x > 1
  Íñigo sees nothing
  Ann wonders whether b = 10
  ask b
  Ann: I don't know the answer
  meanwhile Íñigo: I know that Ann knows whether a = ♥
  narrator: max(day, 1) = 2
  """

fn mistake_in(source: Str) -> Text {
  _ = parse(source) catch e { return "{e.line else 0}: {e.message}" }
  "none"
}

test "every kind of line is read" {
  puzzle = parse(everything)
  expect puzzle.title == "No. #1" and puzzle.story == ["Once,", "twice."]
  expect puzzle.hidden.text() == "x, a, b, month, day" and puzzle.question.text() == "b"
  expect puzzle.words.keys() == ["9", "10", "♥", "May", "June"]
  expect puzzle.characters.map(character => character.sees.text()) == ["a, x > 1", ""]
  expect puzzle.dialogue.map(round => round.statements.map(said => said.speaker else -1))
    == [[0, 1], [-1]]
  expect Worlds.new(puzzle.space, puzzle.givens).count() == 3 * 6 * 2
}

test "a mistake is reported with its line" {
  expect mistake_in("") == "0: the puzzle needs an `ask` line"
  expect mistake_in("\n# a\nchoose x from 2..1") == "3: 2..1 is empty"
  expect mistake_in("choose x, x from 1") == "1: `x` is already the name of something else"
  expect mistake_in("choose x from x") == "1: `x` is already the name of something else"
  expect mistake_in("choose x from I, II") == "1: `I` is a keyword, so it can't be a name"
  expect mistake_in("deal a, b from 1") == "1: there aren't enough cards to deal"
  expect mistake_in("pick a, b from 1 2, 3") == "1: expected a number or a word, but the line ends"
  expect mistake_in("pick a from 1 2") == "1: expected the end of the line, but found `2`"
  expect mistake_in("chose x")
    == "1: expected `:`, `sees` or `wonders` after `chose`, but found `x`"
  expect mistake_in("Ann: 1 = 1") == "1: `Ann` needs a `sees` line above"
  expect mistake_in("meanwhile narrator: 1 = 1") == "1: `meanwhile` needs a statement above it"
  expect mistake_in("narrator: 1 = 1\ngiven 1 = 1") == "2: this has to come before the dialogue"
  expect mistake_in("narrator: I know 1") == "1: only a character can say `I`"
  expect mistake_in("A sees 1\nA wonders that 1 = 1") == "2: write `whether` in place of `that`"
  expect mistake_in("ask 1\nask 2") == "2: the puzzle already has an `ask` line"
  expect mistake_in("title \u{1b}[2J") == "1: this line has a control character"
  expect mistake_in(each("choose x, y from 1..65536", "choose x from -9..9223372036854775807"))
    == "1: there are more than 4,294,967,294 worlds to number"
}

test "very deep nesting is a mistake, and not a crash" {
  opening = each("(", "-", "not ", "abs(", "I know whether ")
  expect mistake_in("A sees 1\nA: {opening.repeat(400)}") == "2: this is nested too deeply"
  expect mistake_in("A sees 1\nA: {opening.repeat(5000)}") == "2: {too_long}"
  expect mistake_in("A sees 1\nask 1\nA: {"I know that (".repeat(40)}1 = 1{")".repeat(40)}")
    == "none"
}

test "a damaged file is read or refused, without a panic" (position: u16, new_byte: u8?) {
  var bytes = copy everything.bytes
  at = Int(position) % bytes.size
  if new_byte is some(byte) { bytes[at] = byte } else { bytes.truncate(at) }
  _ = mistake_in(bytes.utf8_lossy())
}

fn world_count(source: Str) -> Int {
  puzzle = parse(source)
  Worlds.new(puzzle.space, puzzle.givens).count()
}

test "a # starts a comment even within a card" {
  expect parse("choose n from C, F♯, G#, A\nask n").words.keys() == ["C", "F♯", "G"]
}

test "leading zeros don't make another card" {
  expect world_count("choose code from 001, 010, 100, 01, 10\nask code") == 3
}

test "a right-to-left mark is refused, even in a story" {
  expect mistake_in("story Once\u{200f}") == "1: this line has a control character"
}

test "a no-break space doesn't make another card" {
  expect world_count("deal a, b, c from red, red, red, white,\u{a0}white\nask a") == 7
}

// Each card is there twice, so telling two copies apart would add worlds.
const twins = "deal a, b from red, red, 7, 7,\n  café, café, ♥, ♥\ngiven a != red\nask a"

test "any kind of space, anywhere, is just a space" {
  space = each("\t", "\u{a0}", "\u{2009}", "\u{202f}", "\u{3000}")
  pieces = twins.split(' ').list()
  at = each(1..pieces.size)
  expect world_count(pieces[..at].join(" ") + space + pieces[at..].join(" ")) == 12
}

test "a file that looks the same has the same worlds, or is refused" {
  var copies: List<Text> = [twins.replace("é, ♥", "e\u{301}, ♥")]
  for unseen in ["\u{ad}", "\u{200b}", "\u{200d}", "\u{2060}", "\u{fe0f}", "\u{feff}"] {
    copies.push(twins.replace(",\n", ",\n{unseen},\n"))
    for at in 0..=twins.size {
      before = twins.first_bytes(at)
      copies.push("{before}{unseen}{twins[before.size..]}")
    }
  }

  for source in copies {
    count = world_count(source) catch Mistake { line: some(_), .. } { continue }
    expect count == 12
  }
}

// Returns every text that's made of this many of the pieces.
fn spellings(pieces: [Text], count: Int) -> List<Text> {
  if count == 0 { return [""] }
  spellings(pieces, count - 1).flat_map(start => pieces.map(piece => start + piece))
}

// Returns the values in each world, as a solution would print them.
fn worlds_in(source: Str) -> Set<List<Text>> {
  Set.of(describe_survivors(source, (model, world) => {
    model.puzzle.hidden.parts.map(part => wording.value_of(model, part, world))
  }))
}

// A reader splits a row at its spaces. Returns none unless each piece is a number or a word.
fn plain_row(row: Str) -> List<Text>? {
  var values = List<Text>()
  for piece in row.words() {
    if piece.to_int() is none and (piece[0].is_digit() or piece.has('-')) { return none }
    values.push(piece)
  }

  values
}

test "a row has just the values that its spaces set apart, or else is refused" {
  count = each(1..=3)
  (names, other) = (["x", "y", "z"][..count].join(", "), List.filled_by(count, at => "{at}"))
  rows = each("ROW,OTHER", "OTHER, ROW", "OTHER,\nROW").replace("OTHER", other.join(" "))
  for row in spellings(["7", "-", "a", "♠", " "], 5) {
    source = "ask 1\npick {names} from {rows.replace("ROW", row)}"
    if plain_row(row) is some(values) and values.size == count {
      expect worlds_in(source) == Set.of([values, other])
    } else {
      expect parse(source) fails Mistake { line: some(2), .. }
    }
  }
}

test "values that touch are shown with a space between them" {
  start = "1: a row's values need a space between them, so write"
  expect mistake_in("pick y, m, d from 1990 May 1, 1990 May-15")
    == "{start} `1990 May-15` as `1990 May 15`, or as `1990 May -15` if that's a minus sign"
  expect mistake_in("pick rank, suit from 10♠") == "{start} `10♠` as `10 ♠`"
}

// These are the ellipses, the dashes and the minus sign, and the commas and the semicolon.
const punctuation = "\u{2025}\u{2026}\u{22ef}"
  + "\u{2010}\u{2011}\u{2012}\u{2013}\u{2014}\u{2015}\u{2212}"
  + "\u{60c}\u{3001}\u{ff0c}\u{ff1b}"

test "punctuation is a mistake on its own line, anywhere but in prose or a comment" {
  (mark, lines) = (each(punctuation.char_list()), everything.lines())
  for index, line in lines {
    for at in 0..=line.size {
      before = line.first_bytes(at)
      mistake = mistake_in(everything.replace(line, "{before}{mark}{line[before.size..]}"))
      if before.starts_with("title ") or before.starts_with("story ") or before.has('#') {
        expect mistake == "none"
      } else {
        expect mistake.starts_with("{index + 1}: in place of `{mark}` ")
      }
    }
  }
}

test "any other character that's outside ASCII and can be printed can be in a word" {
  for code in 0x80..=0xffff {
    c = Char.of(u32(code)) else continue
    if c.is_space() or c.is_unsafe_to_print() { continue }
    expect (mistake_in("choose x from O{c}Neil\nask x") != "none") == punctuation.contains("{c}")
  }
}

test "the author is told what to write in place of each kind of punctuation" {
  for (deck, advice) in [
    ("A, 2, …, K", "`…` (U+2026), write out every value, or a range such as `2..10`"),
    ("A–Z", "`–` (U+2013), write `-` for minus, `..` for a range of numbers, or `_` within a word"),
    ("red，green", "`，` (U+FF0C), write `,`"),
  ] {
    expect mistake_in("choose x from {deck}") == "1: in place of {advice}"
  }
}

test "1..1,000 isn't read as the cards 1 and 0" {
  expect mistake_in("choose x from 1..1,000\nask x")
    == "1: write `1,000` as `1000` if it's one number, or else as `1, 000`"
}

type Thousands = Int where 1000 <= it <= 1_001_000

test "a number with commas is refused wherever it is" (number: Thousands) {
  place = each(
    "choose y from 1..N",
    "choose y from -N..999",
    "deal y from N, 5",
    "pick y from 5, N",
    "given x < max(x,N)",
    "B sees x % N",
    "A: I know x / N",
  )
  line = place.replace("N", number.with_commas())
  expect mistake_in("choose x from 1..9\nA sees x\nask x\n{line}")
    .starts_with("4: write `{number.with_commas()}` as `{number}` ")
}

const listed_values: List<Text> = [
  "5", "00", "000", "250", "1000", "-7", "-250", "x", "x1", "x100", "é1", "_1", "x'1",
]

test "a list is refused just if a bare comma joins a number to one of three digits" {
  place = each("choose y from LIST", "pick y from LIST", "given x < max(LIST)", "A: I know LIST")
  (first_joint, second_joint) = (each(",", ", "), each(",", " ,", ",\n", ",# 1,000\n"))

  // A deck makes words of the names, and a formula needs them to be numbers.
  names = listed_values.filter(value => value.to_int() is none).join(", ")
  setup = "choose {if place.contains(" from ") { "z" } else { names[..] }} from 1\nA sees 1\nask 1"
  for spelling in spellings(listed_values.map(value => "{value} "), 3) {
    [a, b, c] = spelling.words().list() else panic("there are three values")
    is_misread = [(a, first_joint, b), (b, second_joint, c)].any(((left, joint, right)) => {
      left.to_int() is not none and joint == "," and right is "000" | "250"
    })

    source = "{setup}\n{place.replace("LIST", "{a}{first_joint}{b}{second_joint}{c}")}"
    if is_misread {
      expect parse(source) fails Mistake { line: some(4), .. }
    } else {
      expect mistake_in(source) == "none"
    }
  }
}

test "a separator is refused even if the digits around it aren't in threes" {
  (list, pair) = each(
    ("500,1,000", "1,000"),
    ("1..1,00,000", "00,000"),
    ("10,20,50,100", "50,100"),
    ("1,2,50,100,200", "50,100"),
    ("1000,200", "1000,200"),
    ("000,001,010", "000,001"),
  )
  advice = "write each number without commas, and put a space after each comma between numbers"
  expect mistake_in("choose x from {list}")
    == "1: `{pair}` may have a thousands separator, so {advice}"
}

test "a list that can't be one number needs no spaces" {
  list = each("1,2,3", "10,20", "500,1000")
  expect world_count("story For $1,000.\nchoose x from {list}  # Not 1,000\nask x")
    == list.count(",") + 1
}

test "a word's digits aren't a number, so £1,000 is two cards" {
  expect parse("choose prize from £1,000\nask prize").words.keys() == ["£1", "0"]
  expect parse("choose prize from £1000\nask prize").words.keys() == ["£1000"]
}

// The test's limit on steps stops a reader that compares each word with all of the others.
test "a deck with as many words as a dictionary is read quickly" {
  expect world_count("choose card from 1..200000, joker\ngiven card != 200000\nask card") == 200_000
}

const too_long = "this line is too long, with more than 5,000 characters apart from spaces"

test "a line with 20,000 `or`s is a mistake, and not a crash" {
  line = "narrator: Ann knows y too{" or x = 1".repeat(20_000)}"
  expect mistake_in("choose x, y from 1..2\nAnn sees x\nask x\n{line}") == "4: {too_long}"
}

// Each has an N where a number can go. The limit counts é as one character, though it has two
// bytes.
const limited_lines: List<Text> = [
  "given é > N",
  "B sees é,\n  # A comment\n\n  N",
  "A wonders\té\u{a0}+ N",
  "ask N,\n  é",
  "A: I know é + N",
  "narrator: max(é,\n  N) = 1",
  "meanwhile A: é = N",
  "picky sees N",
]

// Pads the line's number with zeros, until it has this many characters apart from spaces and
// comments.
fn padded(line: Str, length: Int) -> Text {
  own = line.replace("# A comment", "").char_list().count(c => not c.is_space())
  line.replace("N", "{"0".repeat(length - own)}1")
}

test "any line with a formula can have 5,000 characters, and no more" {
  line = each(limited_lines)
  above = if line.starts_with("meanwhile") { "A: é = 1" } else { "" }
  below = if line.starts_with("ask") { "" } else { "ask é" }
  source = "choose é from 1..2\nA sees é\n{above}\nLINE  # Not counted\n{below}"
  expect mistake_in(source.replace("LINE", padded(line, 5000))) == "none"
  expect mistake_in(source.replace("LINE", padded(line, 5001))) == "4: {too_long}"
}

test "prose and draws can have any length" {
  line = each("title N", "story N", "choose x from 2,\n N", "deal x from N", "pick x from N")
  expect mistake_in("{padded(line, 20_000)}\nask 1") == "none"
}

const too_many = "there are more than 4,294,967,294 worlds to number"

// The test fails if reading the file takes more than 20 MB.
fn cheap_mistake_in(source: Str) -> Text {
  tasks.isolated(limits: tasks.Limits { memory: 20_000_000 }, () => mistake_in(source))
}

test "a huge range that shares its deck is refused before it's written out" {
  expect cheap_mistake_in("choose x, y from 1..1000000000, 0\nAnn sees x\nask x") == "1: {too_many}"
}

test "too many worlds are refused cheaply, whatever else the deck has" {
  draw =
    each("choose x, y", "deal x, y", "choose z from 1..5\nchoose x", "deal z from 1..5\ndeal x")
  deck = each("R, 0", "0, R", "R, 1", "R, R", "joker, R", "R, joker, joker")
  expect cheap_mistake_in("{draw} from {deck.replace("R", "1..1000000000")}")
    == "{draw.lines().size}: {too_many}"
}

type Pip = Int where -3 <= it <= 3
type FewCards = Int where 1 <= it <= 4

// A pair that's out of order stands for a word, whose card is a number that no range has.
test "a shared deck is refused just if its cards, once written out, can't be drawn or numbered" (
  pairs: [(Pip, Pip); 3],
  count: FewCards,
  is_dealt: Bool,
) {
  deck = pairs.map(((low, high)) => if low <= high { "{low}..{high}" } else { "w{low + 9}" })
  cards = pairs.flat_map(((low, high)) => {
    if low <= high {
      List.filled_by(high - low + 1, at => low + at)
    } else {
      List.filled(1, low + 9)
    }
  })

  names = List.filled_by(count, at => "x{at}").join(", ")
  draw = "{if is_dealt { "deal" } else { "choose" }} {names} from {deck.join(", ")}\nask 1"
  if is_dealt and count > cards.size {
    expect mistake_in("choose z from 1..{max_codes}\n{draw}")
      == "2: there aren't enough cards to deal"
    return
  }

  var alone = space.Space.new()
  if is_dealt { alone.deal(count, :listed(cards)) } else { alone.choose(count, :listed(cards)) }
  most = max_codes / alone.code_count
  expect mistake_in("choose z from 1..{most}\n{draw}") == "none"
  expect mistake_in("choose z from 1..{most + 1}\n{draw}").ends_with(too_many)
}

test "a hand needs a deal, a size from 1 to 20 and enough cards" {
  expect mistake_in("deal a[{each(0, 21, -1)}] from 1..30") == "1: a hand has from 1 to 20 cards"
  expect mistake_in("{each("choose", "pick")} a[1] from 1, 2")
    == "1: only `deal` can give a name a hand"
  expect mistake_in("deal a[n] from 1..3")
    == "1: expected the number of cards, but found `n] from 1..3`"
  expect mistake_in("deal a[1+1] from 1..3") == "1: expected `]`, but found `+1] from 1..3`"
  expect mistake_in("deal a[2], b from x, x") == "1: there aren't enough cards to deal"
  expect mistake_in("deal a[2], b from a, x, x") == "1: `a` is already the name of something else"
  expect mistake_in("deal a[20], b[1] from 1..21\nask a") == "none"
}

test "hands that can't be numbered are refused cheaply, and those that can aren't refused" {
  deck = each("R", "R, 0", "R, R", "joker, R, joker").replace("R", "1..1000000000")
  expect cheap_mistake_in("deal a[{each(2, 20)}] from {deck}") == "1: {too_many}"
  expect cheap_mistake_in("deal a[2] from {"1..92682, ".repeat(1000)}1") == "1: {too_many}"
  expect cheap_mistake_in("deal a[1] from 1..{max_codes}\nask a") == "none"
}

test "a pair can be dealt from as many cards as have pairs that can be numbered" {
  expect mistake_in("deal a[2] from 1..{max_cards_for_hands}\nask a") == "none"
  expect (max_cards_for_hands + 1) * max_cards_for_hands / 2 > max_codes
}

test "hands are refused just if their cards, once written out, can't be numbered" (
  pairs: [(Pip, Pip); 3],
  first: FewCards,
  second: FewCards,
) {
  deck = pairs.map(((low, high)) => if low <= high { "{low}..{high}" } else { "w{low + 9}" })
  draw = "deal a[{first + 1}], b[{second}] from {deck.join(", ")}, 7..11, 12..15\nask 1"
  most = max_codes / parse(draw).space.code_count
  expect mistake_in("choose z from 1..{most}\n{draw}") == "none"

  // This is reported before the deck is found not to fit.
  var no_room = Budget.new(1)
  no_room.spend(1_000_000)
  expect parse("choose z from 1..{most + 1}\n{draw}", no_room) fails Mistake { line: some(2), .. }
}
