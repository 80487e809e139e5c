import ./helpers { model_of }
import ./puzzle { Mistake }
import ./report

// This leaves one world, since each hand takes its whole deck.
const setup = """
  deal a[3] from 3, -2, 3
  deal b[3] from -2, 3, 3
  deal d[3] from 3, -2, -2
  deal one[1] from 5
  deal w[2] from K, 10
  deal k[1] from K
  choose c from 3
  choose joker from J
  Ann sees nothing
  ask a

  """

fn is_true(text: Str) -> Bool {
  report.solve(model_of("{setup}narrator: {text}")).has_one_answer
}

fn holds(text: Str) -> Bool { is_true(text) and not is_true("not ({text})") }

// Every mistake has to be on the statement's line.
fn mistake_in(text: Str) -> Text {
  _ = is_true(text) catch Mistake { line: some(11), message } { return message }
  "none"
}

test "a hand has its cards, as many times as it was dealt them" {
  expect holds(
    each(
      "a has 3",
      "a has -2",
      "a has c",
      "a has c - 5 and not a has c + 1",
      "(a has 3) = (w has K)",
      "w has 10 and not w has joker",
      "one has 5 and not one has 3",
      "k has K and not k has 10",
      "copies(a, c) = 2 and copies(a, -2) = 1 and copies(a, 9) = 0",
      "copies(w, 10) + copies(k, K) + copies(one, 5) = 3",
      "Ann knows that a has 3",
    )
  )
}

test "a card is only worked out once, however deeply it's nested" {
  expect holds("{"copies(a, ".repeat(100)}3{")".repeat(100)} = 0")
}

test "only a hand has cards, and only of its deck's kind" {
  expect mistake_in(each("c has 3", "copies(c, 3) = 1")) == "expected a hand, but `c` is a number"
  expect mistake_in("a has K") == "expected a number, but `K` is a word"
  expect mistake_in("w has 3") == "expected a word, but `3` is a number"
  expect mistake_in("a has one") == "expected a number, but `one` is a hand"
  expect mistake_in("copies(a, c > 1) = 1") == "expected a number, but `c > 1` is a condition"
  expect mistake_in("copies(a) = 1") == "expected `,`, but found `) = 1`"
  expect mistake_in("a has 1 / (c - 3)") == "`a has 1 / (c - 3)` divides by zero in some world"
}

test "`has` doesn't chain" {
  expect mistake_in("a has 3 = c") == "expected the end of the line, but found `= c`"
  expect mistake_in(each("c = 3 has 3", "a has 3 has 3"))
    == "expected the end of the line, but found `has 3`"
}

test "a hand isn't a number or a condition, even if it has one card" {
  (name, text) =
    (each("a", "one"), each("H + 1 > 0", "-H > 0", "H < H", "abs(H) > 0", "gcd(H) > 0", "prime(H)"))
  expect mistake_in(text.replace("H", name)) == "expected a number, but `{name}` is a hand"
  expect mistake_in(each("H", "count(H) = 1").replace("H", name))
    == "expected a condition, but `{name}` is a hand"
}

test "sum, product, min and max take numbers and hands in any mix" {
  expect holds(
    each(
      "sum(a) = 4 and sum(a, one, c + 1, a) = 17 and sum(7) = 7",
      "product(a) = -18 and product(2, a, one) = -180 and product(c) = 3",
      "min(a) = -2 and min(one, 9) = 5 and min(a, -7) = -7",
      "max(a) = 3 and max(a, one) = 5 and max(0, a) = 3",
    )
  )
}

test "words can't be added up or put in order" {
  function = each("sum", "product", "min", "max")
  name = each("w", "k")
  expect mistake_in("{function}(a, {name}) > 0")
    == "expected a number, but `{name}` is a hand of words"
  expect mistake_in("{function}(K) > 0") == "expected a number, but `K` is a word"
  expect mistake_in("{function}() > 0") == "expected a value, but found `) > 0`"
}

test "whether a hand overflows doesn't depend on the order of its deck" {
  (most, half) = (Int.max_value(), 1 << 62)
  (function, cards, expected) = each<(Str, [Int; 3], Int?)>(
    ("sum", [most, 1, -5], some(most - 4)),
    ("sum", [most, 2, -1], none),
    ("product", [most, 2, 0], some(0)),
    ("product", [half, 2, -1], some(Int.min_value())),
    ("product", [half, -2, -1], none),
    ("product", [most, most, most], none),
  )
  first = each(0..3)
  deck = (cards[first..] + cards[..first]).map(card => "{card}").join(", ")
  source = "deal a[3] from {deck}\nask {function}(a)"
  if expected is some(value) {
    expect report.solve(model_of(source)).text.ends_with("(a) = {value}.\n")
  } else {
    expect model_of(source) fails Mistake { line: some(2), .. }
  }
}

test "hands are equal if they have the same cards as many times, in any order" {
  expect holds(
    each(
      "a = a and a = b and b = a",
      "a != d and not d = b",
      `a = {3, 3, -2} and a = {3, -2, 3} and {-2, 3, 3} = (a)`,
      `a != {3, -2, -2} and a != {3, 3, 3} and a != {3, 3, 9}`,
      `a = b != d = {-2,3,-2}`,
      `a = {3, 3, -2} = b`,
      `one = {5} and one != {3} and one = one`,
      `w = {10, K} and w != {K, J} and k = {K} and k != {10}`,
    )
  )
}

test "a hand is only compared with one of the same size and kind" {
  expect mistake_in(each("a = 3", "3 != a", "one = 3", "a = a = 3"))
    == "expected a hand, but `3` is a number"
  expect mistake_in("k = K") == "expected a hand, but `K` is a word"
  expect mistake_in(each("one = a", `{1, 2, 3} = one`))
    == "`one` has 1 card, but is compared with a hand of 3"
  expect mistake_in(each("one = k", "k != one"))
    == "a hand of words can't be compared with a hand of numbers"
  expect mistake_in(`one = {K}`) == "expected a number, but `K` is a word"
  expect mistake_in(`w = {K, 3}`) == "expected a word, but `3` is a number"
}

test "braces only have plain cards, and only stand beside a hand" {
  misplaced = each(
    `{3} = {3}`,
    `c = {3}`,
    `c < {3}`,
    `{3} has 3`,
    `sum({3}) = 3`,
    `({5}) = one`,
    `one = {5} = {5}`,
    `Ann knows {3}`,
  )
  expect mistake_in(misplaced) == "cards in braces can only be compared with a hand, by `=` or `!=`"
  expect mistake_in(`a has {3}`) == "expected a value, but found `\{3}`"
  expect mistake_in(`one = {c}`) == "`c` isn't a card of any deck above"
  expect mistake_in(`one = {}`) == "expected a number or a word, but found `}`"
  expect mistake_in(`one = {2 + 3}`) == "expected `}`, but found `+ 3}`"
}
