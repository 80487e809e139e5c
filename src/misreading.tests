import ./helpers { describe_survivors }
import ./puzzle_file { everything, mistake_in, parse, world_count }
import ./wording

// Returns every text that's made of this many of the pieces.
fn spellings(pieces: [Text], count: Int) -> List<Text> {
  if count == 0 { return [""] }
  spellings(pieces, count - 1).flat_map(start => pieces.map(piece => start + piece))
}

// Returns the values in each world, as a solution would print them.
fn worlds_in(source: Str) -> Set<List<Text>> {
  Set.of(describe_survivors(source, (model, world) => {
    model.puzzle.hidden.parts.map(part => wording.value_of(model, part, world))
  }))
}

// A reader splits a row at its spaces. Returns none unless each piece is a number or a word.
fn plain_row(row: Str) -> List<Text>? {
  var values = List<Text>()
  for piece in row.words() {
    if piece.to_int() is none and (piece[0].is_digit() or piece.has('-')) { return none }
    values.push(piece)
  }

  values
}

test "a row has just the values that its spaces set apart, or else is refused" {
  count = each(1..=3)
  (names, other) = (["x", "y", "z"][..count].join(", "), List.filled_by(count, at => "{at}"))
  rows = each("ROW,OTHER", "OTHER, ROW", "OTHER,\nROW").replace("OTHER", other.join(" "))
  for row in spellings(["7", "-", "a", "♠", " "], 5) {
    source = "ask 1\npick {names} from {rows.replace("ROW", row)}"
    if plain_row(row) is some(values) and values.size == count {
      expect worlds_in(source) == Set.of([values, other])
    } else {
      expect parse(source) fails Mistake { line: some(2), .. }
    }
  }
}

test "values that touch are shown with a space between them" {
  start = "1: a row's values need a space between them, so write"
  expect mistake_in("pick y, m, d from 1990 May 1, 1990 May-15")
    == "{start} `1990 May-15` as `1990 May 15`, or as `1990 May -15` if that's a minus sign"
  expect mistake_in("pick rank, suit from 10♠") == "{start} `10♠` as `10 ♠`"
}

// These are the ellipses, the dashes and the minus sign, and the commas and the semicolon.
const punctuation = "\u{2025}\u{2026}\u{22ef}"
  + "\u{2010}\u{2011}\u{2012}\u{2013}\u{2014}\u{2015}\u{2212}"
  + "\u{60c}\u{3001}\u{ff0c}\u{ff1b}"

test "punctuation is a mistake on its own line, anywhere but in prose or a comment" {
  (mark, lines) = (each(punctuation.char_list()), everything.lines())
  for index, line in lines {
    for at in 0..=line.size {
      before = line.first_bytes(at)
      mistake = mistake_in(everything.replace(line, "{before}{mark}{line[before.size..]}"))
      if before.starts_with("title ") or before.starts_with("story ") or before.has('#') {
        expect mistake == "none"
      } else {
        expect mistake.starts_with("{index + 1}: in place of `{mark}` ")
      }
    }
  }
}

test "any other character that's outside ASCII and can be printed can be in a word" {
  for code in 0x80..=0xffff {
    c = Char.of(u32(code)) else continue
    if c.is_space() or c.is_unsafe_to_print() { continue }
    expect (mistake_in("choose x from O{c}Neil\nask x") != "none") == punctuation.contains("{c}")
  }
}

test "the author is told what to write in place of each kind of punctuation" {
  for (deck, advice) in [
    ("A, 2, …, K", "`…` (U+2026), write out every value, or a range such as `2..10`"),
    ("A–Z", "`–` (U+2013), write `-` for minus, `..` for a range of numbers, or `_` within a word"),
    ("red，green", "`，` (U+FF0C), write `,`"),
  ] {
    expect mistake_in("choose x from {deck}") == "1: in place of {advice}"
  }
}

test "1..1,000 isn't read as the cards 1 and 0" {
  expect mistake_in("choose x from 1..1,000\nask x")
    == "1: write `1,000` as `1000` if it's one number, or else as `1, 000`"
}

type Thousands = Int where 1000 <= it <= 1_001_000

test "a number with commas is refused wherever it is" (number: Thousands) {
  place = each(
    "choose y from 1..N",
    "choose y from -N..999",
    "deal y from N, 5",
    "pick y from 5, N",
    "given x < max(x,N)",
    "B sees x % N",
    "A: I know x / N",
  )
  line = place.replace("N", number.with_commas())
  expect mistake_in("choose x from 1..9\nA sees x\nask x\n{line}")
    .starts_with("4: write `{number.with_commas()}` as `{number}` ")
}

const listed_values: List<Text> = [
  "5", "00", "000", "250", "1000", "-7", "-250", "x", "x1", "x100", "é1", "_1", "x'1",
]

test "a list is refused just if a bare comma joins a number to one of three digits" {
  place = each("choose y from LIST", "pick y from LIST", "given x < max(LIST)", "A: I know LIST")
  (first_joint, second_joint) = (each(",", ", "), each(",", " ,", ",\n", ",# 1,000\n"))

  // A deck makes words of the names, and a formula needs them to be numbers.
  names = listed_values.filter(value => value.to_int() is none).join(", ")
  setup = "choose {if place.contains(" from ") { "z" } else { names[..] }} from 1\nA sees 1\nask 1"
  for spelling in spellings(listed_values.map(value => "{value} "), 3) {
    [a, b, c] = spelling.words().list() else panic("there are three values")
    is_misread = [(a, first_joint, b), (b, second_joint, c)].any(((left, joint, right)) => {
      left.to_int() is not none and joint == "," and right is "000" | "250"
    })

    source = "{setup}\n{place.replace("LIST", "{a}{first_joint}{b}{second_joint}{c}")}"
    if is_misread {
      expect parse(source) fails Mistake { line: some(4), .. }
    } else {
      expect mistake_in(source) == "none"
    }
  }
}

test "a separator is refused even if the digits around it aren't in threes" {
  (list, pair) = each(
    ("500,1,000", "1,000"),
    ("1..1,00,000", "00,000"),
    ("10,20,50,100", "50,100"),
    ("1,2,50,100,200", "50,100"),
    ("1000,200", "1000,200"),
    ("000,001,010", "000,001"),
  )
  advice = "write each number without commas, and put a space after each comma between numbers"
  expect mistake_in("choose x from {list}")
    == "1: `{pair}` may have a thousands separator, so {advice}"
}

test "a list that can't be one number needs no spaces" {
  list = each("1,2,3", "10,20", "500,1000")
  expect world_count("story For $1,000.\nchoose x from {list}  # Not 1,000\nask x")
    == list.count(",") + 1
}

test "a word's digits aren't a number, so £1,000 is two cards" {
  expect parse("choose prize from £1,000\nask prize").words.keys() == ["£1", "0"]
  expect parse("choose prize from £1000\nask prize").words.keys() == ["£1000"]
}
