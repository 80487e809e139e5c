// Numbers the different hands of one size that a deck can make.
//
// Cards that are alike are of one kind, and kinds count from 0 in the deck's order. A hand is a
// list of kinds that never falls, so its cards have no order of their own. Hands are numbered by
// their first card, then their second, and so on.
//
// No hand is stored. Those that come after a hand are, for each of its cards, the ones that match
// it that far and go on with only later kinds. So a small table of counts leads from a hand to its
// number and back.
import ./space { Range }

// The limit comes from the language.
pub const max_hand_size = 20

pub type HandSize = Int where 1 <= it <= max_hand_size

// `faces` has each kind's value, and `copies` says how many the deck has. `counts[size][first]` is
// how many hands of that size have no kind before `first`.
pub type Hands {
  pub readonly size: HandSize,
  pub readonly faces: List<Int>,
  pub readonly copies: List<Size>,
  counts: List<List<Int>>,
}

// How many hands of this size have only the kinds from `first` on, and at most `spare` of that one.
spec fn hands_with(copies: [Size], first: Int, spare: Int, size: Int) -> Int {
  decreases (copies.size - first, size)
  claim result >= 0

  if size <= 0 or not (0 <= first < copies.size) { return Int(size == 0) }
  without = hands_with(copies, first + 1, copies.get(first + 1) else 0, size)
  if spare > 0 { without + hands_with(copies, first, spare - 1, size - 1) } else { without }
}

// The same, with every copy of the first kind.
spec fn hands_from(copies: [Size], first: Int, size: Int) -> Int {
  hands_with(copies, first, copies.get(first) else 0, size)
}

// How many hands of this size come after one that has these kinds.
spec fn count_after(copies: [Size], kinds: [Int]) -> Int {
  first = kinds.first() else return 0
  hands_from(copies, first + 1, kinds.size) + count_after(copies, kinds[1..])
}

// The hand of this size that has `after` others after it.
spec fn hand_before(copies: [Size], size: Int, after: Int) -> [Int] {
  decreases size

  if size <= 0 { return [] }
  kind = first_kind(copies, 0, size, after)
  [kind] + hand_before(copies, size - 1, after - hands_from(copies, kind + 1, size))
}

// Its first card, looking from this kind on.
spec fn first_kind(copies: [Size], kind: Int, size: Int, after: Int) -> Int {
  decreases copies.size - kind

  if kind + 1 >= copies.size or hands_from(copies, kind + 1, size) <= after { return kind }
  first_kind(copies, kind + 1, size, after)
}

// These are what `count`, `fill_kinds` and `number_of` find.
pub spec fn Hands.total(self) -> Int { hands_from(@copies, 0, @size) }

pub spec fn Hands.kinds(self, number: Int) -> [Int] {
  hand_before(@copies, @size, @total() - 1 - number)
}

pub spec fn Hands.number(self, kinds: [Int]) -> Int { @total() - 1 - count_after(@copies, kinds) }

pub spec fn Hands.face(self, kind: Int) -> Int { @faces.get(kind) else 0 }

// Returns how many hands a deck with these copies can make, or none if that's more than `most`.
pub fn count_up_to(most: u32, copies: [Size], size: HandSize) -> Int? {
  var by_size = no_cards(size)
  for spare in copies {
    by_size = with_kind(by_size, spare)
    if by_size[size] > most { return none }
  }

  by_size[size]
}

// These two return how many hands there are of each size.
fn no_cards(max_size: Size) -> List<Int> { List.filled_by(max_size + 1, size => Int(size == 0)) }

fn with_kind(by_size: [Int], spare: Size) -> List<Int> {
  List.filled_by(by_size.size, size => by_size[size - min(spare, size)..size + 1].sum())
}

// Ask `count_up_to` first, since the counts have to fit in 64 bits.
pub fn Hands.new(take faces: List<Int>, take copies: List<Size>, size: HandSize) -> Hands {
  require faces.size == copies.size

  var by_size = no_cards(size)
  var counts = by_size.map(count => List.filled(copies.size + 1, count))
  for first in reverse 0..copies.size {
    by_size = with_kind(by_size, copies[first])
    for smaller, count in by_size { counts[smaller][first] = count }
  }

  Hands { size, faces, copies, counts }
}

pub fn Hands.count(self) -> Int { @count_from(0) }

// Returns how many hands have no kind before this one. They're the last ones.
pub fn Hands.count_from(self, first: Size) -> Int { @counts[@size][first] }

pub fn Hands.face_range(self) -> Range {
  (some(low), some(high)) = (@faces.min(), @faces.max()) else panic("a deck has a card")
  Range { low, high }
}

// Fills in the kinds of the hand that has this number.
pub inline fn Hands.fill_kinds(self, number: Int, edit kinds: [Int]) {
  require 0 <= number < @count(), kinds.size == @size

  var after = @count() - 1 - number
  for at, edit kind in kinds {
    later = @counts[@size - at][1..]
    kind = later.partition_point(count => count > after)
    after -= later[kind]
  }
}

// Returns the number of the hand that has these kinds.
pub inline fn Hands.number_of(self, kinds: [Int]) -> Int {
  require kinds.size == @size

  var after = 0
  for at, kind in kinds { after += @counts[@size - at][kind + 1] }

  @count() - 1 - after
}

// A hand's cards, in the order in which the deck first lists them.
pub spec fn Hands.cards_in(self, number: Int) -> [Int] {
  opaque
  @kinds(number).map(kind => @face(kind))
}

pub inline fn Hands.fill_cards(self, number: Int, edit cards: [Int]) {
  @fill_kinds(number, edit cards)
  for edit card in cards { card = @faces[card] }
}

pub fn Hands.cards(self, number: Int) -> List<Int> {
  var cards = List.filled(@size, 0)
  @fill_cards(number, edit cards)
  cards
}

// Returns the number of the hand that has these cards in any order, if the deck can make it.
pub fn Hands.find(self, cards: [Int]) -> Int? {
  require cards.size == @size

  var kinds = List<Int>()
  for card in cards {
    kind = try @faces.find(card)
    if cards.count(other => other == card) > @copies[kind] { return none }
    kinds.push(kind)
  }

  @number_of(kinds.sorted())
}
