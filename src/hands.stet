// Numbers the different hands of one size that a deck can make.
//
// Cards that are alike are of one kind, and kinds count from 0 in the deck's order. A hand is a
// list of kinds that never falls, so its cards have no order of their own. Hands are numbered by
// their first card, then their second, and so on.
//
// No hand is stored. Those that come after a hand are, for each of its cards, the ones that match
// it that far and go on with only later kinds. So a small table of counts leads from a hand to its
// number and back.
import ./space { Range }

part proofs/hands

// The limit comes from the language.
pub const max_hand_size = 20

pub type HandSize = Int where 1 <= it <= max_hand_size

// `faces` has each kind's value, and `copies` says how many the deck has. `counts[size][first]` is
// how many hands of that size have no kind before `first`.
pub type Hands {
  pub readonly size: HandSize,
  pub readonly faces: List<Int>,
  pub readonly copies: List<Size>,
  counts: List<List<Int>>,
}
  claim @faces.size == @copies.size
    and are_different(@faces)
    and every count in @copies { count > 0 }
  claim @counts.size == @size + 1 and every size in 0..@counts.size {
    @counts[size].size == @copies.size + 1 and every first in 0..=@copies.size {
      @counts[size][first] == hands_from(@copies, first, size)
    }
  }

pub spec fn are_different(faces: [Int]) -> Bool {
  every later in 0..faces.size {
    every kind in 0..later { faces[kind] != faces[later] }
  }
}

// Whether the deck can make a hand of these kinds, and they're in its order.
pub spec fn Hands.is_hand(self, kinds: [Int]) -> Bool {
  kinds.size == @size and never_falls(kinds) and every kind in kinds {
    0 <= kind < @copies.size and kinds.count_of(kind) <= @copies[kind]
  }
}

pub spec fn never_falls(kinds: [Int]) -> Bool {
  every later in 0..kinds.size {
    every at in 0..later { kinds[at] <= kinds[later] }
  }
}

// These are what `count_from`, `count`, `fill_kinds` and `number_of` find.
pub spec fn Hands.total_from(self, first: Int) -> Int { hands_from(@copies, first, @size) }

pub spec fn Hands.total(self) -> Int { @total_from(0) }

pub spec fn Hands.kinds(self, number: Int) -> [Int] {
  hand_before(@copies, @size, @total() - 1 - number)
}

pub spec fn Hands.number(self, kinds: [Int]) -> Int { @total() - 1 - count_after(@copies, kinds) }

pub spec fn Hands.face(self, kind: Int) -> Int { @faces.get(kind) else 0 }

// Each number stands for a hand that the deck can make, and no two for the same one.
pub proof fn number_gives_hand(hands: Hands, number: Int, first: Int) {
  require first >= 0, hands.total() - hands.total_from(first) <= number < hands.total()
  claim hands.is_hand(hands.kinds(number)) and hands.number(hands.kinds(number)) == number
  claim every kind in hands.kinds(number) { kind >= first }

  spare = copies_of(hands.copies, first)
  counting_undoes_reading(hands.copies, first, spare, hands.size, hands.total() - 1 - number)
  fitting_is_having_enough(hands.copies, hands.kinds(number), first, spare)
}

// No hand is left out.
pub proof fn hand_has_number(hands: Hands, kinds: [Int]) {
  require hands.is_hand(kinds)
  claim 0 <= hands.number(kinds) < hands.total() and hands.kinds(hands.number(kinds)) == kinds

  fitting_is_having_enough(hands.copies, kinds, 0, copies_of(hands.copies, 0))
  reading_undoes_counting(hands.copies, kinds, 0, copies_of(hands.copies, 0))
}

// Nobody who sees a hand's number can learn anything about the order of its cards.
pub proof fn order_never_matters(hands: Hands, one: Int, other: Int) {
  require 0 <= one < hands.total(), 0 <= other < hands.total()
  claim is_permutation(hands.cards_in(one), hands.cards_in(other)) == (one == other)

  number_gives_hand(hands, one, 0)
  number_gives_hand(hands, other, 0)
  if is_permutation(hands.cards_in(one), hands.cards_in(other)) {
    // The same cards are the same kinds, and those have only one order that never falls.
    cards_show_kinds(hands, one)
    cards_show_kinds(hands, other)
    permutation_sorted(hands.kinds(one), hands.kinds(other), (a, b) => a < b)
  }
}

// Returns how many hands a deck with these copies can make, or none if that's more than `most`.
pub fn count_up_to(most: u32, copies: [Size], size: HandSize) -> Int? {
  var by_size = no_cards(size)
  for spare in copies {
    by_size = with_kind(by_size, spare)
    if by_size[size] > most { return none }
  }

  by_size[size]
}

// These two return how many hands there are of each size.
fn no_cards(max_size: Size) -> List<Int> { List.filled_by(max_size + 1, size => Int(size == 0)) }

fn with_kind(by_size: [Int], spare: Size) -> List<Int> {
  List.filled_by(by_size.size, size => by_size[size - min(spare, size)..size + 1].sum())
}

// Ask `count_up_to` first, since the counts have to fit in 64 bits.
pub fn Hands.new(take faces: List<Int>, take copies: List<Size>, size: HandSize) -> Hands {
  require faces.size == copies.size, copies.all(count => count > 0)
  proved require are_different(faces)
  claim result.size == size and result.faces == faces and result.copies == copies

  var by_size = no_cards(size)
  var counts = by_size.map(count => List.filled(copies.size + 1, count))
  for first in reverse 0..copies.size {
    invariant by_size.size == size + 1
      and counts.size == size + 1
      and are_counts(by_size, copies, first)
    invariant every smaller in 0..counts.size {
      counts[smaller].size == copies.size + 1 and every later in first..=copies.size {
        counts[smaller][later] == hands_from(copies, later, smaller)
      }
    }

    spec before = by_size
    by_size = with_kind(by_size, copies[first])
    prove every smaller in 0..=size { by_size[smaller] == hands_from(copies, first, smaller) } by {
      sum_counts_hands(before, copies, first, copies[first], smaller)
    }

    for smaller, edit column in counts { column[first] = by_size[smaller] }
  }

  Hands { size, faces, copies, counts }
}

pub fn Hands.count(self) -> Int {
  claim result == @total()

  @count_from(0)
}

// Returns how many hands have no kind before this one. They're the last ones.
pub fn Hands.count_from(self, first: Size) -> Int {
  claim result == @total_from(first)

  @counts[@size][first]
}

pub fn Hands.face_range(self) -> Range {
  claim @faces.size > 0 and every face in @faces { result.low <= face <= result.high }

  (some(low), some(high)) = (@faces.min(), @faces.max()) else panic("a deck has a card")
  Range { low, high }
}

// Fills in the kinds of the hand that has this number.
pub inline fn Hands.fill_kinds(self, number: Int, edit kinds: [Int]) {
  require 0 <= number < @count(), kinds.size == @size
  claim kinds == @kinds(number)

  var after = @count() - 1 - number
  for at, edit kind in kinds {
    invariant kinds[..at] + hand_before(@copies, @size - at, after) == @kinds(number)

    later = @counts[@size - at][1..]
    kind = later.partition_point(count => count > after)
    proof if kind < later.size { first_kind_is_unique(@copies, kind, @size - at, after) }
    after -= later[kind]
  }
}

// Returns the number of the hand that has these kinds.
pub inline fn Hands.number_of(self, kinds: [Int]) -> Int {
  require kinds.size == @size
  claim result == @number(kinds)

  var after = 0
  for at, kind in kinds {
    invariant after + count_after(@copies, kinds[at..]) == count_after(@copies, kinds)

    after += @counts[@size - at][kind + 1]
  }

  @count() - 1 - after
}

// A hand's cards, in the order in which the deck first lists them.
pub spec fn Hands.cards_in(self, number: Int) -> [Int] {
  opaque

  claim result.size == @size and (@faces.size == 0 or every card in result { @faces.has(card) })

  @kinds(number).map(kind => @face(kind))
}

pub inline fn Hands.fill_cards(self, number: Int, edit cards: [Int]) {
  claim cards == @cards_in(number)

  @fill_kinds(number, edit cards)
  for edit card in cards { card = @faces[card] }
}

pub fn Hands.cards(self, number: Int) -> List<Int> {
  claim result == @cards_in(number)

  var cards = List.filled(@size, 0)
  @fill_cards(number, edit cards)
  cards
}

// Returns the number of the hand that has these cards in any order, if the deck can make it.
pub fn Hands.find(self, cards: [Int]) -> Int? {
  require cards.size == @size

  var kinds = List<Int>()
  for card in cards {
    kind = try @faces.find(card)
    if cards.count(other => other == card) > @copies[kind] { return none }
    kinds.push(kind)
  }

  @number_of(kinds.sorted())
}
