import ./batch { Batch }
import ./puzzle { Character }

// It has one world, in which x is 6 and card is the word 10.
fn sample() -> Puzzle {
  var puzzle = Puzzle { words: Set.of(["J", "10"]) }
  puzzle.space.pick([[6, 1]])
  puzzle.hidden.parts = [
    Formula { term: :variable(0), kind: :number, text: "x", line: 1 },
    Formula { term: :variable(1), kind: :word, text: "card", line: 1 },
  ]
  puzzle.characters = ["Ann", "Bob"].map(name => Character { name, sees: View {} })
  puzzle
}

fn parse(text: Str) -> Fact {
  var line = Line.new(text, 1)
  parsed = fact(edit line, sample(), 0)
  line.need_end()
  parsed
}

fn is_true(text: Str) -> Bool {
  :plain(formula) = parse(text) else panic("it mentions knowledge")
  space = sample().space
  var batch = Batch.new(space, [0])
  formula.term.values(edit batch) == [1]
}

fn shape(fact: Fact) -> Text {
  match fact {
    :plain(formula) => formula.text
    :negation(inner) => "!{shape(inner)}"
    :both(left, right) => "({shape(left)} & {shape(right)})"
    :either(left, right) => "({shape(left)} | {shape(right)})"
    :knows(character, subject) => match subject.topic {
      :that(inner) => "that{character}[{shape(inner)}]"
      :whether(inner) => "whether{character}[{shape(inner)}]"
      :value_of(view) => "value{character}[{view.text()}]"
    }
  }
}

fn mistake_in(text: Str) -> Text {
  shape(parse(text)) catch Mistake(e) { e.message }
}

test "operators and functions have their usual meanings" {
  text = each(
    "1 + x * 2 = 13",
    "(1 + x) * 2 = 14",
    "x - 2 - 1 = 3",
    "x -1 = 5",
    "-x / 4 = -2",
    "x % 4 = 2",
    "abs(1 - x) = 5",
    "min(x, 9, 7) = 6",
    "max(x, 9, 7) = 9",
    "gcd(x, 9) = 3",
    "gcd(-x) = 6",
    "prime(x + 1)",
    "count(x > 5, x > 6, x >= 6, x >= 7) = 2",
    "count(x < 7, x < 6, x <= 6, x <= 5) = 2",
    "1 < x <= 7",
    "7 > x >= 5",
    "not 7 < x < 9",
    "not 1 < x < 5",
    "x = 6 or x = 1 and x = 2",
    "(x > 9) = (x < 2)",
    "card = 10",
    "10 = card",
    "card != J",
  )
  expect is_true(text) and not is_true("not ({text})")
}

test "`that` and `whether` reach as far as `but` or a closing parenthesis" {
  expect shape(parse("I know that x = 1 or x = 2")) == "that0[x = 1 or x = 2]"
  expect shape(parse("I know that Bob knows x and x > 1")) == "that0[(value1[x] & x > 1)]"
  expect shape(parse("(I know whether x > 1) or x = 2")) == "(whether0[x > 1] | x = 2)"
  expect shape(parse("I know that x > 1 but Bob doesn't know x")) == "(that0[x > 1] & !value1[x])"
  expect shape(parse("now I know x, card, but Bob still doesn't know x either"))
    == "(value0[x, card] & !value1[x])"
}

test "`too` and `either` close the `knows` that they follow" {
  word = each("too", "either")
  expect shape(parse("I know that x > 1 {word} and x < 9")) == "(that0[x > 1] & x < 9)"
  expect shape(parse("I know that Bob knows x {word} and x < 9")) == "that0[(value1[x] & x < 9)]"
}

test "a mistake says what was wrong" {
  expect mistake_in("x + 1") == "expected a condition, but `x + 1` is a number"
  expect mistake_in("card < J") == "expected a number, but `card` is a word"
  expect mistake_in("card = 1") == "expected a word, but `1` is a number"
  expect mistake_in("y = 1") == "`y` isn't a value that's defined above"
  expect mistake_in("(x = 1") == "expected `)`, but the line ends"
  expect mistake_in("x == 1") == "expected a value, but found `= 1`"
  expect mistake_in("I know x > 1") == "write `that` or `whether` before `x > 1`"
  expect mistake_in("I knew x") == "expected `know` or `knows`, but found `knew x`"
  expect mistake_in("count(I know x) = 1") == "what someone knows can't be used here"
  expect mistake_in("I know the answer") == "`the answer` needs an `ask` line above it"
  expect mistake_in("x = 9223372036854775808") == "9223372036854775808 doesn't fit in 64 bits"
}
