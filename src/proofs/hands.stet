// Lemmas about how hands are counted and numbered.
part of hands

// How many hands of this size have only the kinds from `first` on, and at most `spare` of that one.
spec fn hands_with(copies: [Size], first: Int, spare: Int, size: Int) -> Int {
  decreases (copies.size - first, size)
  claim result >= 0

  if size <= 0 or not (0 <= first < copies.size) { return Int(size == 0) }
  without = hands_with(copies, first + 1, copies_of(copies, first + 1), size)
  if spare > 0 { without + hands_with(copies, first, spare - 1, size - 1) } else { without }
}

spec fn copies_of(copies: [Size], kind: Int) -> Int {
  if 0 <= kind < copies.size { Int(copies[kind]) } else { 0 }
}

// The same, with every copy of the first kind.
spec fn hands_from(copies: [Size], first: Int, size: Int) -> Int {
  hands_with(copies, first, copies_of(copies, first), size)
}

// How many hands of this size come after one that has these kinds.
spec fn count_after(copies: [Size], kinds: [Int]) -> Int {
  first = kinds.first() else return 0
  hands_from(copies, first + 1, kinds.size) + count_after(copies, kinds[1..])
}

// The hand of this size that has `after` others after it.
spec fn hand_before(copies: [Size], size: Int, after: Int) -> [Int] {
  decreases size
  claim result.size == max(size, 0) and every kind in result { 0 <= kind < max(copies.size, 1) }

  if size <= 0 { return [] }
  kind = first_kind(copies, 0, size, after)
  [kind] + hand_before(copies, size - 1, after - hands_from(copies, kind + 1, size))
}

// Its first card, looking from this kind on.
spec fn first_kind(copies: [Size], kind: Int, size: Int, after: Int) -> Int {
  decreases copies.size - kind
  claim kind <= result < max(copies.size, kind + 1)
  claim result + 1 >= copies.size or hands_from(copies, result + 1, size) <= after
  claim result == kind or after < hands_from(copies, result, size)

  if kind + 1 >= copies.size or hands_from(copies, kind + 1, size) <= after { return kind }
  first_kind(copies, kind + 1, size, after)
}

spec fn are_counts(by_size: [Int], copies: [Size], first: Int) -> Bool {
  every size in 0..by_size.size { by_size[size] == hands_from(copies, first, size) }
}

proof fn sum_counts_hands(by_size: [Int], copies: [Size], first: Int, spare: Int, size: Int) {
  require 0 <= first < copies.size, 0 <= size < by_size.size, spare >= 0
  require are_counts(by_size, copies, first + 1)
  decreases size
  claim by_size[size - min(spare, size)..size + 1].sum() == hands_with(copies, first, spare, size)

  if spare > 0 and size > 0 {
    sum_counts_hands(by_size, copies, first, spare - 1, size - 1)
  }
}

proof fn more_copies_more_hands(copies: [Size], first: Int, spare: Int, more: Int, size: Int) {
  require spare <= more
  decreases size
  claim hands_with(copies, first, spare, size) <= hands_with(copies, first, more, size)

  if size > 0 {
    more_copies_more_hands(copies, first, spare - 1, more - 1, size - 1)
  }
}

proof fn more_kinds_more_hands(copies: [Size], first: Int, spare: Int, later: Int, size: Int) {
  require 0 <= first < later
  decreases later - first
  claim hands_from(copies, later, size) <= hands_with(copies, first, spare, size)

  if first + 1 < later {
    more_kinds_more_hands(copies, first + 1, copies_of(copies, first + 1), later, size)
  }
}

proof fn first_kind_is_unique(copies: [Size], kind: Int, size: Int, after: Int) {
  require 0 <= kind < copies.size, hands_from(copies, kind + 1, size) <= after
  require kind == 0 or after < hands_from(copies, kind, size)
  claim first_kind(copies, 0, size, after) == kind

  found = first_kind(copies, 0, size, after)
  (low, high) = (min(found, kind), max(found, kind))
  if low + 1 < high {
    more_kinds_more_hands(copies, low + 1, copies_of(copies, low + 1), high, size)
  }
}

// Whether the kinds are one of the hands that `hands_with` counts.
spec fn fits(copies: [Size], kinds: [Int], first: Int, spare: Int) -> Bool {
  kind = kinds.first() else return true
  own = if kind == first { spare } else { copies_of(copies, kind) }
  first <= kind < copies.size and own > 0 and fits(copies, kinds[1..], kind, own - 1)
}

proof fn counting_undoes_reading(copies: [Size], first: Int, spare: Int, size: Int, after: Int) {
  require first >= 0,
    spare <= copies_of(copies, first),
    0 <= after < hands_with(copies, first, spare, size)
  decreases size
  claim fits(copies, hand_before(copies, size, after), first, spare)
    and count_after(copies, hand_before(copies, size, after)) == after

  if size > 0 {
    kind = first_kind(copies, 0, size, after)
    more_copies_more_hands(copies, first, spare, copies_of(copies, first), size)
    if kind + 1 < first {
      more_kinds_more_hands(copies, kind + 1, copies_of(copies, kind + 1), first, size)
    }

    own = if kind == first { spare } else { copies_of(copies, kind) }
    rest = after - hands_from(copies, kind + 1, size)
    counting_undoes_reading(copies, kind, own - 1, size - 1, rest)
  }
}

proof fn reading_undoes_counting(copies: [Size], kinds: [Int], first: Int, spare: Int) {
  require first >= 0, spare <= copies_of(copies, first), fits(copies, kinds, first, spare)
  decreases kinds.size
  claim 0 <= count_after(copies, kinds) < hands_with(copies, first, spare, kinds.size)
    and hand_before(copies, kinds.size, count_after(copies, kinds)) == kinds

  if kinds.first() is some(kind) {
    own = if kind == first { spare } else { copies_of(copies, kind) }
    reading_undoes_counting(copies, kinds[1..], kind, own - 1)
    more_copies_more_hands(copies, kind, own, copies_of(copies, kind), kinds.size)

    first_kind_is_unique(copies, kind, kinds.size, count_after(copies, kinds))
  }
}

proof fn fitting_is_having_enough(copies: [Size], kinds: [Int], first: Int, spare: Int) {
  decreases kinds.size
  claim fits(copies, kinds, first, spare)
    == (never_falls(kinds) and every kind in kinds {
      first <= kind < copies.size
        and kinds.count_of(kind) <= if kind == first { spare } else { copies_of(copies, kind) }
    })

  if kinds.first() is some(lowest) {
    own = if lowest == first { spare } else { copies_of(copies, lowest) }
    rest = kinds[1..]
    fitting_is_having_enough(copies, rest, lowest, own - 1)
  }
}

proof fn singles_are_kinds(copies: [Size], first: Int) {
  require 0 <= first <= copies.size
  decreases copies.size - first
  claim hands_from(copies, first, 1) <= copies.size - first

  if first < copies.size { singles_are_kinds(copies, first + 1) }
}

pub proof fn singles_are_faces(hands: Hands) {
  claim hands.size > 1 or hands.total() <= hands.faces.size

  singles_are_kinds(hands.copies, 0)
}

spec fn kind_of(faces: [Int], card: Int) -> Int { faces.find_where(face => face == card) else 0 }

proof fn cards_show_kinds(hands: Hands, number: Int) {
  require hands.is_hand(hands.kinds(number))
  claim hands.cards_in(number).map(card => kind_of(hands.faces, card)) == hands.kinds(number)
}
