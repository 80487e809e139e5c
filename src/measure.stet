// The numbers that sum up a hand's cards. None depends on their order, even for whether it
// overflows.
import ./arithmetic { ArithmeticError }
import ./space { Range }

pub type Measure = sum | product | least | greatest

pub spec fn Measure.of(self, cards: [Int]) -> Int {
  opaque
  match self {
    :sum => cards.sum()
    :product => product_of(cards)
    :least => extreme_of(cards, true)
    :greatest => extreme_of(cards, false)
  }
}

spec fn extreme_of(cards: [Int], is_least: Bool) -> Int {
  claim cards.size == 0 or cards.has(result)
  claim every card in cards {
    if is_least { result <= card } else { result >= card }
  }

  last = cards.last() else return 0
  if cards.size == 1 { return last }
  earlier = extreme_of(cards[..cards.size - 1], is_least)
  if is_least { min(earlier, last) } else { max(earlier, last) }
}

spec fn product_of(cards: [Int]) -> Int {
  claim if cards.has(0) { result == 0 }

  last = cards.last() else return 1
  product_of(cards[..cards.size - 1]) * last
}

pub inline fn Measure.apply(self, cards: [Int]) -> Int {
  claim if succeeds { result == @of(cards) }

  match self {
    :sum => Int.of(cards.sum(card => i128(card))) else fail ArithmeticError.overflow
    :product => exact_product(cards) else fail ArithmeticError.overflow
    :least => cards.min() else panic("a hand has a card")
    :greatest => cards.max() else panic("a hand has a card")
  }
}

fn exact_product(cards: [Int]) -> Int? {
  claim if result is some(product) { product == product_of(cards) }

  if cards.has(0) { return 0 }

  // With no zero it never shrinks, though a later -1 can still turn 2^63 into a number that fits.
  var product: i128 = 1
  for at, card in cards {
    invariant product == product_of(cards[..at])

    product *= card
    if max(product, -product) > 1 << 63 { return none }
  }

  Int.of(product)
}

// Returns a range for any `count` cards that are each in this one. It fails if they might overflow.
pub fn Measure.bound(self, card: Range, count: Size) -> Range {
  require count > 0
  claim if succeeds {
    every cards: [Int] {
      if cards.size == count and are_in(card, cards) { result.low <= @of(cards) <= result.high }
    }
  }

  prove every cards: [Int] {
    if are_in(card, cards) {
      card.low * cards.size <= cards.sum() <= card.high * cards.size
    }
  }

  match self {
    :sum => Range {
      low: arithmetic.multiply(card.low, count),
      high: arithmetic.multiply(card.high, count),
    }
    :product => {
      largest = max(arithmetic.absolute(card.low), arithmetic.absolute(card.high))
      var high = 1
      for done in 0..count {
        invariant high == largest.power(done)

        high = arithmetic.multiply(high, largest)
      }

      low = if card.low < 0 { -high } else { 0 }
      prove every cards: [Int] {
        if cards.size == count and are_in(card, cards) { low <= product_of(cards) <= high }
      } by {
        product_is_bounded(card, largest, cards)
      }

      Range { low, high }
    }
    :least | :greatest => card
  }
}

pub spec fn are_in(range: Range, cards: [Int]) -> Bool {
  every card in cards { range.low <= card <= range.high }
}

proof fn product_is_bounded(range: Range, largest: Int, cards: [Int]) {
  require are_in(range, cards), -largest <= range.low, range.high <= largest
  decreases cards.size

  spec high = largest.power(cards.size)
  claim (if range.low < 0 { -high } else { 0 }) <= product_of(cards) <= high

  if cards.size > 0 { product_is_bounded(range, largest, cards[..cards.size - 1]) }
}
