// Numbers the ways to deal hands from one deck to several names.
//
// A deal's number has a digit for each name, the first being the most significant. If the deck has
// no repeats, a digit picks a hand from the cards that are left, so every number is a deal. With
// repeats it picks one from the whole deck, and `supplied` says which numbers the deck has cards
// for.
import ./hands { HandSize, Hands }
import ./space { Range, SetupError, max_codes }

part proofs/deal

// One name's part in a deal. Its digit is number / stride % radix, and skips `dealt_before` cards.
type Share {
  hands: Frozen<Hands>,
  dealt_before: Size,
  radix: u32 where it > 0,
  stride: u32 where it > 0,
}

pub type Deal { pub readonly count: Size, pub readonly can_run_short: Bool, shares: List<Share> }
  claim @shares.size > 0 and every name in 0..@shares.size { skips_right(@shares, name) }
  claim every name in 0..=@shares.size { has_stride(@shares, name, @count) }

// Returns how many numbers a deal of these sizes would take, without making its tables.
pub fn count_of(copies: [Size], sizes: [HandSize]) -> Size {
  if sizes.sum(size => Int(size)) > copies.sum(count => Int(count)) {
    fail SetupError.too_few_cards
  }

  has_repeats = copies.any(each => each > 1)
  var count = 1, dealt = 0
  for size in sizes {
    count *= hands.count_up_to(u32(max_codes / count), copies[dealt..], size)
      else fail SetupError.too_many_worlds
    if not has_repeats { dealt += size }
  }

  count
}

// The deck has each of its kinds, and how many copies of it. A single card is a hand of one.
pub fn Deal.new(deck: Map<Int, Int>, sizes: [HandSize]) -> Deal {
  require sizes.size > 0

  (faces, copies) = (deck.keys(), deck.values().map(each => Size(each)))

  // This is only called for its failures. They come before any table is made, and so each radix
  // below is more than 0, and their product fits in a u32.
  _ = count_of(copies, sizes)

  has_repeats = copies.any(each => each > 1)
  var tables = Map<Int, Frozen<Hands>>(), shares = List<Share>(), dealt: Size = 0
  for name, size in sizes {
    invariant every known, made in tables { made.size == known and made.copies == copies }
    invariant shares.size == name and every earlier in 0..name { skips_right(shares, earlier) }
    invariant if has_repeats or name == 0 {
      dealt == 0
    } else {
      dealt == shares[name - 1].dealt_before + shares[name - 1].hands.size
        and (name == 1 or shares[name - 1].dealt_before > 0)
    }

    if not tables.has(size) { tables[size] = Frozen.of(Hands.new(faces, copies, size)) }
    own = tables[size]
    shares.push(Share {
      hands: own,
      dealt_before: dealt,
      radix: u32(own.count_from(dealt)),
      stride: 1,
    })

    if not has_repeats { dealt += size }
  }

  var count: u32 = 1
  for name in reverse 0..sizes.size {
    invariant shares.size == sizes.size
      and every each in 0..shares.size { skips_right(shares, each) }
    invariant count == if name < shares.size { shares[name].stride * shares[name].radix } else { 1 }
    invariant every later in name + 1..=shares.size { has_stride(shares, later, 0) }

    shares[name].stride = count
    count *= shares[name].radix
  }

  Deal { count, can_run_short: has_repeats and sizes.size > 1, shares }
}

pub fn Deal.name_count(self) -> Size { @shares.size }

// Returns the hands that a name could take from the whole deck.
pub fn Deal.hands_of(self, name: Size) -> Frozen<Hands> { @shares[name].hands }

// A name's value is its card if it has just one, and otherwise its hand's number.
pub spec fn Deal.value_for(self, name: Int, number: Int) -> Int {
  opaque
  if not (0 <= name < @shares.size) { return 0 }
  own = @shares[name].hands
  hand = @hand_number(name, number / @shares[name].stride)
  if own.size == 1 { own.face(hand) } else { hand }
}

// A name's hand only depends on the digits as far as its own, which are called a prefix.
spec fn Deal.hand_number(self, name: Int, prefix: Int) -> Int {
  opaque
  if not (0 <= name < @shares.size) { return 0 }
  share = @shares[name]
  if share.dealt_before == 0 { return prefix % share.radix }
  share.hands.number(
    in_whole_deck(share.picks(prefix % share.radix), @taken(name, prefix / share.radix))
  )
}

// The hand that a digit picks, as kinds among those that it doesn't skip.
spec fn Share.picks(self, digit: Int) -> [Int] {
  @hands.kinds(@hands.total() - @radix + digit).map(kind => kind - @dealt_before)
}

// What the digits of a prefix pick for the names before `end`, the latest name first.
spec fn Deal.taken(self, end: Int, prefix: Int) -> [Int] {
  decreases end

  if not (0 < end <= @shares.size) { return [] }
  share = @shares[end - 1]
  share.picks(prefix % share.radix) + @taken(end - 1, prefix / share.radix)
}

spec fn in_whole_deck(positions: [Int], taken: [Int]) -> [Int] {
  positions.map(position => with_cards_back(position, taken))
}

// Turns a position among the cards that are left into one in the whole deck.
spec fn with_cards_back(position: Int, taken: [Int]) -> Int {
  claim position <= result <= position + taken.size

  card = taken.last() else return position
  before = with_cards_back(position, taken[..taken.size - 1])
  before + Int(before >= card)
}

// Whether no card is dealt more often than the deck has it.
pub spec fn Deal.can_supply(self, number: Int) -> Bool {
  opaque
  @shares.size > 0
    and has_enough(@shares[@shares.size - 1].hands.copies, @taken(@shares.size, number))
}

spec fn has_enough(copies: [Size], kinds: [Int]) -> Bool {
  every kind in 0..copies.size { kinds.count_of(kind) <= copies[kind] }
}

pub spec fn Deal.can_take(self, name: Int, value: Int) -> Bool {
  opaque
  if not (0 <= name < @shares.size) { return value == 0 }
  own = @shares[name].hands
  if own.size == 1 { own.faces.has(value) } else { 0 <= value < own.total() }
}

pub fn Deal.range_of(self, name: Size) -> Range {
  claim every value: Int {
    if @can_take(name, value) { result.low <= value <= result.high }
  }

  own = @shares[name].hands
  if own.size == 1 { own.face_range() } else { Range { low: 0, high: own.count() - 1 } }
}

// Returns a name's value in each of the deals.
pub fn Deal.values(self, name: Size, numbers: [u32]) -> List<Int> {
  claim result.size == numbers.size
    and every at in 0..numbers.size { result[at] == @value_for(name, numbers[at]) }

  own = @shares[name].hands
  held = @hand_numbers(name, numbers)
  if own.size == 1 { held.map(kind => own.faces[kind]) } else { held }
}

// Neighboring deals mostly share their prefixes, so those are only read when they change.
fn Deal.hand_numbers(self, name: Size, numbers: [u32]) -> List<Int> {
  require name < @shares.size
  claim result.size == numbers.size and every at in 0..numbers.size {
    result[at] == @hand_number(name, numbers[at] / @shares[name].stride)
  }

  share = @shares[name]
  if share.dealt_before == 0 {
    return numbers.map(number => Int(number / share.stride % share.radix))
  }

  var found = List<Int>(), kinds = List.filled(share.hands.size, 0), taken = List<Int>()
  var last_prefix: u32? = none, last_earlier: u32? = none, hand = 0
  for at, number in numbers {
    invariant if last_prefix is some(known) { hand == @hand_number(name, known) }
    invariant if last_earlier is some(known) { taken == @taken(name, known) }
    invariant found.size == at and every done in 0..at {
      found[done] == @hand_number(name, numbers[done] / share.stride)
    }

    prefix = number / share.stride
    if last_prefix != prefix {
      earlier = prefix / share.radix
      if last_earlier != earlier { @read_taken(name, earlier, edit taken) }
      share.read(prefix % share.radix, edit kinds)
      put_back(edit kinds, taken)
      (last_prefix, last_earlier, hand) = (prefix, earlier, share.hands.number_of(kinds))
    }

    found.push(hand)
  }

  found
}

inline fn Share.read(self, digit: u32, edit kinds: [Int]) {
  claim kinds == @picks(digit)

  @hands.fill_kinds(@hands.count() - @radix + digit, edit kinds)
  for edit kind in kinds { kind -= @dealt_before }
}

fn Deal.read_taken(self, end: Size, take prefix: u32, edit taken: List<Int>) {
  require end <= @shares.size
  claim taken == @taken(end, prefix)

  taken.clear()
  for name in reverse 0..end {
    share = @shares[name]
    start = taken.size
    taken.grow_by(share.hands.size, 0)
    share.read(prefix % share.radix, edit taken[start..])
    prefix /= share.radix
  }
}

inline fn put_back(edit positions: [Int], taken: [Int]) {
  claim positions == in_whole_deck(old positions, taken)

  for edit position in positions { position = one_put_back(position, taken) }
}

inline fn one_put_back(take position: Int, taken: [Int]) -> Int {
  claim result == with_cards_back(position, taken)

  for card in taken { position += Int(position >= card) }

  position
}

// Returns whether the deck has enough copies of every card, for each of the deals.
pub fn Deal.supplied(self, numbers: [u32]) -> List<Bool> {
  require @can_run_short
  claim result.size == numbers.size
    and every at in 0..numbers.size { result[at] == @can_supply(numbers[at]) }

  last = @shares[@shares.size - 1]
  var found = List<Bool>(), kinds = List.filled(last.hands.size, 0), taken = List<Int>()
  var last_earlier: u32? = none, left: List<Int>? = none
  for at, number in numbers {
    invariant if last_earlier is some(known) {
      is_left(left, @taken(@shares.size - 1, known), last.hands.copies)
    }

    invariant found.size == at and every done in 0..at { found[done] == @can_supply(numbers[done]) }

    earlier = number / last.radix
    if last_earlier != earlier {
      @read_taken(@shares.size - 1, earlier, edit taken)
      (last_earlier, left) = (earlier, left_after(taken, last.hands.copies))
    }

    spec (own, before) = (last.picks(number % last.radix), @taken(@shares.size - 1, earlier))
    prove @taken(@shares.size, number) == own + before
    prove every kind: Int {
      (own + before).count_of(kind) == own.count_of(kind) + before.count_of(kind)
    }

    if left is some(copies) {
      last.read(number % last.radix, edit kinds)
      found.push(can_give(copies, kinds))
    } else {
      found.push(false)
    }
  }

  found
}

inline fn can_give(left: [Int], kinds: [Int]) -> Bool {
  proved require every count in left { count >= 0 }
  claim result == every kind in 0..left.size { kinds.count_of(kind) <= left[kind] }

  for kind in kinds {
    if kinds.count(other => other == kind) > left[kind] { return false }
  }

  true
}

// Returns how many copies of each kind are left, or none if there weren't enough.
fn left_after(taken: [Int], copies: [Size]) -> List<Int>? {
  claim is_left(result, taken, copies)

  var left = copies.map(count => Int(count))
  for at, kind in taken {
    invariant left.size == copies.size and every each in 0..left.size {
      0 <= left[each] == copies[each] - taken[..at].count_of(each)
    }

    if left[kind] == 0 { return none }
    left[kind] -= 1
  }

  left
}
