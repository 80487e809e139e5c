// What a hand's name stands for in a formula.
import ./hands { HandSize, Hands }
import ./measure { Measure }
import ./term { Term }

// The value of a hand of one is its card, so its deck can be as long a run as any other. A larger
// hand's value is its number among `hands`, which leaves no trace of any order.
pub type Holding { pub readonly has_words: Bool, hands: Frozen<Hands>? }

pub fn Holding.of_one(has_words: Bool) -> Holding { Holding { has_words, hands: none } }

pub fn Holding.of(take hands: Frozen<Hands>, has_words: Bool) -> Holding {
  if hands.size == 1 { Holding.of_one(has_words) } else { Holding { has_words, hands } }
}

pub fn Holding.size(self) -> HandSize {
  if @hands is some(hands) { hands.size } else { 1 }
}

// Returns the cards that a value stands for, in the order in which the deck first lists them.
pub fn Holding.cards(self, value: Int) -> List<Int> {
  if @hands is some(hands) { hands.cards(value) } else { [value] }
}

// Returns how many times the hand has the card.
pub fn Holding.copies(self, take hand: Term, take card: Term) -> Term {
  :binary(if @hands is some(hands) { :copies(hands) } else { :equal }, hand, card)
}

pub fn Holding.measure(self, measure: Measure, take hand: Term) -> Term {
  if @hands is some(hands) { :unary(:measure(measure, hands), hand) } else { hand }
}

// Returns whether two hands of one size have the same cards.
pub fn Holding.equals(self, take hand: Term, other: Holding, take other_hand: Term) -> Term {
  require @size() == other.size()

  if (@hands, other.hands) is (some(own), some(others)) and own != others {
    return :binary(:same_cards(own, others), hand, other_hand)
  }

  :binary(:equal, hand, other_hand)
}

// Returns whether the hand has just these cards, in any order.
pub fn Holding.equals_cards(self, take hand: Term, cards: [Int]) -> Term {
  require cards.size == @size()

  value = if @hands is some(hands) { hands.find(cards) } else { some(cards[0]) }
  if value is some(known) { :binary(:equal, hand, :constant(known)) } else { :constant(0) }
}
