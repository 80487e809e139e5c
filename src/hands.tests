import random

type Copies = Int where 1 <= it <= 4
type Piles = List<Copies> where 1 <= it.size <= 5
type Few = Int where 1 <= it <= 6

// Returns every way to take some of the cards, in their order. Equal cards give a hand many times.
fn plain_hands(cards: [Int], size: Int) -> List<List<Int>> {
  if size == 0 { return [[]] }
  var found = List<List<Int>>()
  for at, card in cards {
    for rest in plain_hands(cards[at + 1..], size - 1) { found.push([card] + rest) }
  }

  found
}

test "each different hand has one number, in the deck's order" (piles: Piles, size: Few, seed: u8) {
  // The faces fall, so that the deck's order isn't that of the values.
  copies = piles.map(count => Size(count))
  hands = Hands.new(List.filled_by(copies.size, kind => -kind), copies, size)
  deck = List.filled_by(copies.size, kind => List.filled(copies[kind], -kind)).flatten()
  expected = Set.of(plain_hands(deck, size)).keys().sorted().reversed()
  expect List.filled_by(hands.count(), number => hands.cards(number)) == expected
  expect count_up_to(u32(expected.size), copies, size) == expected.size
  if expected.size > 0 {
    expect count_up_to(u32(expected.size - 1), copies, size) is none
  }

  var rng = random.new(seed)
  for number, hand in expected {
    var cards = copy hand
    rng.shuffle(edit cards)
    expect hands.find(cards) == number
  }
}

test "cards that the deck can't supply have no number" {
  expect Hands.new([7, 5], [2, 1], 2).find(each([5, 5], [7, 6])) is none
}

fn numbers_below(end: Int, size: HandSize) -> Hands {
  Hands.new(List.filled_by(end, kind => kind), List.filled(end, Size(1)), size)
}

test "the largest decks that can be numbered have their first and last hands" {
  (end, size, count) = each((92_682, 2, 4_294_930_221), (35, 20, 3_247_943_160))
  hands = numbers_below(end, HandSize(size))
  expect hands.count() == count
  expect hands.cards(0) == List.filled_by(size, at => at)
  expect hands.cards(count - 1) == List.filled_by(size, at => end - size + at)
  expect hands.find(hands.cards(count / 3)) == count / 3
  expect count_up_to(u32.max_value(), List.filled(end + 1, Size(1)), HandSize(size)) is none
}
