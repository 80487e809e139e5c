// The numbers that sum up a hand's cards. None depends on their order, even for whether it
// overflows.
import ./arithmetic { ArithmeticError }
import ./space { Range }

pub type Measure = sum | product | least | greatest

pub spec fn Measure.of(self, cards: [Int]) -> Int {
  match self {
    :sum => cards.sum()
    :product => product_of(cards)
    :least => cards.min() else 0
    :greatest => cards.max() else 0
  }
}

spec fn product_of(cards: [Int]) -> Int {
  last = cards.last() else return 1
  product_of(cards[..cards.size - 1]) * last
}

pub inline fn Measure.apply(self, cards: [Int]) -> Int {
  match self {
    :sum => Int.of(cards.sum(card => i128(card))) else fail ArithmeticError.overflow
    :product => exact_product(cards) else fail ArithmeticError.overflow
    :least => cards.min() else panic("a hand has a card")
    :greatest => cards.max() else panic("a hand has a card")
  }
}

fn exact_product(cards: [Int]) -> Int? {
  if cards.has(0) { return 0 }

  // With no zero it never shrinks, though a later -1 can still turn 2^63 into a number that fits.
  var product: i128 = 1
  for card in cards {
    product *= card
    if max(product, -product) > 1 << 63 { return none }
  }

  Int.of(product)
}

// Returns a range for any `count` cards that are each in this one. It fails if they might overflow.
pub fn Measure.bound(self, card: Range, count: Size) -> Range {
  match self {
    :sum => Range {
      low: arithmetic.multiply(card.low, count),
      high: arithmetic.multiply(card.high, count),
    }
    :product => {
      largest = max(arithmetic.absolute(card.low), arithmetic.absolute(card.high))
      var high = 1
      for _ in 0..count { high = arithmetic.multiply(high, largest) }
      Range { low: if card.low < 0 { -high } else { 0 }, high }
    }
    :least | :greatest => card
  }
}
