import tasks
import ./puzzle { Mistake }
import ./puzzle_file { mistake_in, parse, world_count }

test "leading zeros don't make another card" {
  expect world_count("choose code from 001, 010, 100, 01, 10\nask code") == 3
}

// The test's limit on steps stops a reader that compares each word with all of the others.
test "a deck with as many words as a dictionary is read quickly" {
  expect world_count("choose card from 1..200000, joker\ngiven card != 200000\nask card") == 200_000
}

const too_many = "there are more than 4,294,967,294 worlds to number"

// The test fails if reading the file takes more than 20 MB.
fn cheap_mistake_in(source: Str) -> Text {
  tasks.isolated(limits: tasks.Limits { memory: 20_000_000 }, () => mistake_in(source))
}

test "a huge range that shares its deck is refused before it's written out" {
  expect cheap_mistake_in("choose x, y from 1..1000000000, 0\nAnn sees x\nask x") == "1: {too_many}"
}

test "too many worlds are refused cheaply, whatever else the deck has" {
  draw =
    each("choose x, y", "deal x, y", "choose z from 1..5\nchoose x", "deal z from 1..5\ndeal x")
  deck = each("R, 0", "0, R", "R, 1", "R, R", "joker, R", "R, joker, joker")
  expect cheap_mistake_in("{draw} from {deck.replace("R", "1..1000000000")}")
    == "{draw.lines().size}: {too_many}"
}

type Pip = Int where -3 <= it <= 3
type FewCards = Int where 1 <= it <= 4

// A pair that's out of order stands for a word, whose card is a number that no range has.
test "a shared deck is refused just if its cards, once written out, can't be drawn or numbered" (
  pairs: [(Pip, Pip); 3],
  count: FewCards,
  is_dealt: Bool,
) {
  deck = pairs.map(((low, high)) => if low <= high { "{low}..{high}" } else { "w{low + 9}" })
  cards = pairs.flat_map(((low, high)) => {
    if low <= high {
      List.filled_by(high - low + 1, at => low + at)
    } else {
      List.filled(1, low + 9)
    }
  })

  names = List.filled_by(count, at => "x{at}").join(", ")
  draw = "{if is_dealt { "deal" } else { "choose" }} {names} from {deck.join(", ")}\nask 1"
  if is_dealt and count > cards.size {
    expect mistake_in("choose z from 1..{max_codes}\n{draw}")
      == "2: there aren't enough cards to deal"
    return
  }

  var alone = Space.new()
  if is_dealt { alone.deal(count, :listed(cards)) } else { alone.choose(count, :listed(cards)) }
  most = max_codes / alone.code_count
  expect mistake_in("choose z from 1..{most}\n{draw}") == "none"
  expect mistake_in("choose z from 1..{most + 1}\n{draw}").ends_with(too_many)
}

test "a hand needs a deal, a size from 1 to 20 and enough cards" {
  expect mistake_in("deal a[{each(0, 21, -1)}] from 1..30") == "1: a hand has from 1 to 20 cards"
  expect mistake_in("{each("choose", "pick")} a[1] from 1, 2")
    == "1: only `deal` can give a name a hand"
  expect mistake_in("deal a[n] from 1..3")
    == "1: expected the number of cards, but found `n] from 1..3`"
  expect mistake_in("deal a[1+1] from 1..3") == "1: expected `]`, but found `+1] from 1..3`"
  expect mistake_in("deal a[2], b from x, x") == "1: there aren't enough cards to deal"
  expect mistake_in("deal a[2], b from a, x, x") == "1: `a` is already the name of something else"
  expect mistake_in("deal a[20], b[1] from 1..21\nask a") == "none"
}

test "hands that can't be numbered are refused cheaply, and those that can aren't refused" {
  deck = each("R", "R, 0", "R, R", "joker, R, joker").replace("R", "1..1000000000")
  expect cheap_mistake_in("deal a[{each(2, 20)}] from {deck}") == "1: {too_many}"
  expect cheap_mistake_in("deal a[2] from {"1..92682, ".repeat(1000)}1") == "1: {too_many}"
  expect cheap_mistake_in("deal a[1] from 1..{max_codes}\nask a") == "none"
}

test "a pair can be dealt from as many cards as have pairs that can be numbered" {
  expect mistake_in("deal a[2] from 1..{max_cards_for_hands}\nask a") == "none"
  expect (max_cards_for_hands + 1) * max_cards_for_hands / 2 > max_codes
}

test "hands are refused just if their cards, once written out, can't be numbered" (
  pairs: [(Pip, Pip); 3],
  first: FewCards,
  second: FewCards,
) {
  deck = pairs.map(((low, high)) => if low <= high { "{low}..{high}" } else { "w{low + 9}" })
  draw = "deal a[{first + 1}], b[{second}] from {deck.join(", ")}, 7..11, 12..15\nask 1"
  most = max_codes / parse(draw).space.code_count
  expect mistake_in("choose z from 1..{most}\n{draw}") == "none"

  // This is reported before the deck is found not to fit.
  var no_room = Budget.new(1)
  no_room.spend(1_000_000)
  expect parse("choose z from 1..{most + 1}\n{draw}", no_room) fails Mistake { line: some(2), .. }
}
