// Lemmas about the digits of a deal's number.
part of deal

spec fn has_no_repeats(copies: [Size]) -> Bool {
  every count in copies { count <= 1 }
}

// Whether a name's digit has a value for each hand of the cards that it doesn't skip, and skips
// either none or all that were dealt.
spec fn skips_right(shares: [Share], name: Int) -> Bool {
  if not (0 <= name < shares.size) { return false }
  own = shares[name]
  own.radix == own.hands.total_from(own.dealt_before)
    and (own.dealt_before == 0
      or (name > 0
        and has_no_repeats(own.hands.copies)
        and own.dealt_before == shares[name - 1].dealt_before + shares[name - 1].hands.size
        and (name == 1 or shares[name - 1].dealt_before > 0)))
}

// The stride of the digit before this one. Before the first, it's the number of deals.
spec fn stride_before(shares: [Share], name: Int, count: Int) -> Int {
  if 0 < name <= shares.size { Int(shares[name - 1].stride) } else { count }
}

spec fn has_stride(shares: [Share], name: Int, count: Int) -> Bool {
  stride_before(shares, name, count)
    == if 0 <= name < shares.size { shares[name].stride * shares[name].radix } else { 1 }
}

proof fn taken_has_all_dealt(deal: Deal, name: Int, prefix: Int) {
  require 0 <= name < deal.shares.size, name == 0 or deal.shares[name].dealt_before > 0
  decreases name
  claim deal.taken(name, prefix).size == deal.shares[name].dealt_before

  if name > 0 {
    taken_has_all_dealt(deal, name - 1, prefix / deal.shares[name - 1].radix)
  }
}

proof fn putting_back_keeps_order(position: Int, later: Int, taken: [Int]) {
  require position < later
  decreases taken.size
  claim with_cards_back(position, taken) < with_cards_back(later, taken)

  if taken.size > 0 {
    putting_back_keeps_order(position, later, taken[..taken.size - 1])
  }
}

proof fn whole_deck_shows_positions(one: [Int], other: [Int], taken: [Int]) {
  require in_whole_deck(one, taken) == in_whole_deck(other, taken)
  claim one == other
}

// With the earlier cards put back, a digit's cards are a hand from the whole deck.
proof fn digit_gives_hand(share: Share, digit: Int, taken: [Int]) {
  require 0 <= digit < share.radix, share.radix == share.hands.total_from(share.dealt_before)
  require has_no_repeats(share.hands.copies), taken.size == share.dealt_before
  claim share.hands.is_hand(in_whole_deck(share.picks(digit), taken))

  number = share.hands.total() - share.radix + digit
  hands.number_gives_hand(share.hands.value, number, share.dealt_before)
  (own, picks) = (share.hands.kinds(number), share.picks(digit))
  whole = in_whole_deck(picks, taken)
  prove every later in 0..own.size {
    every at in 0..later { whole[at] < whole[later] }
  } by {
    rises_without_repeats(own, at, later)
    putting_back_keeps_order(picks[at], picks[later], taken)
  }

  prove every at in 0..whole.size { 0 <= whole[at] < share.hands.copies.size }
}

proof fn rises_without_repeats(kinds: [Int], at: Int, later: Int) {
  require 0 <= at < later < kinds.size, kinds.count_of(kinds[at]) <= 1
  claim kinds[at] != kinds[later]
}

proof fn hand_is_numbered(deal: Deal, name: Int, prefix: Int) {
  require 0 <= name < deal.shares.size, prefix >= 0

  spec share = deal.shares[name]
  spec whole =
    in_whole_deck(share.picks(prefix % share.radix), deal.taken(name, prefix / share.radix))
  claim 0 <= deal.hand_number(name, prefix) < share.hands.total()
  claim if share.dealt_before > 0 { share.hands.kinds(deal.hand_number(name, prefix)) == whole }

  if share.dealt_before > 0 {
    taken_has_all_dealt(deal, name, prefix / share.radix)
    digit_gives_hand(share, prefix % share.radix, deal.taken(name, prefix / share.radix))
    hands.hand_has_number(share.hands.value, whole)
  }
}

pub proof fn value_can_be_taken(deal: Deal, name: Int, number: Int) {
  require number >= 0
  claim deal.can_take(name, deal.value_for(name, number))

  if 0 <= name < deal.shares.size {
    hand_is_numbered(deal, name, number / deal.shares[name].stride)
    hands.singles_are_faces(deal.shares[name].hands.value)
  }
}

proof fn hand_shows_digit(deal: Deal, name: Int, one: Int, other: Int) {
  require 0 <= name < deal.shares.size, one >= 0, other >= 0

  spec share = deal.shares[name]

  require one / share.radix == other / share.radix
  require deal.hand_number(name, one) == deal.hand_number(name, other)

  claim one % share.radix == other % share.radix

  if share.dealt_before > 0 {
    (a, b) = (one % share.radix, other % share.radix)
    hand_is_numbered(deal, name, one)
    hand_is_numbered(deal, name, other)
    whole_deck_shows_positions(share.picks(a), share.picks(b), deal.taken(name, one / share.radix))
    start = share.hands.total() - share.radix

    hands.number_gives_hand(share.hands.value, start + a, share.dealt_before)
    hands.number_gives_hand(share.hands.value, start + b, share.dealt_before)
  }
}

proof fn values_show_prefix(deal: Deal, end: Int, one: Int, other: Int) {
  require 0 <= one < deal.count, 0 <= other < deal.count, 0 <= end <= deal.shares.size
  require every name in 0..end { deal.value_for(name, one) == deal.value_for(name, other) }
  decreases end

  spec stride = stride_before(deal.shares, end, deal.count)
  claim one / stride == other / stride

  if end > 0 {
    values_show_prefix(deal, end - 1, one, other)
    share = deal.shares[end - 1]
    (a, b) = (one / share.stride, other / share.stride)
    space.digit_by_remainder(one, share.stride, share.radix)
    space.digit_by_remainder(other, share.stride, share.radix)
    hand_is_numbered(deal, end - 1, a)
    hands.singles_are_faces(share.hands.value)
    prove deal.value_for(end - 1, one) == deal.value_for(end - 1, other)
    hand_shows_digit(deal, end - 1, a, b)
  }
}

// No deal has two numbers.
pub proof fn numbers_give_different_deals(deal: Deal, one: Int, other: Int) {
  require 0 <= one < other < deal.count
  claim any name in 0..deal.name_count() {
    deal.value_for(name, one) != deal.value_for(name, other)
  }

  if every name in 0..deal.shares.size {
    deal.value_for(name, one) == deal.value_for(name, other)
  } {
    values_show_prefix(deal, deal.shares.size, one, other)
  }
}

spec fn is_left(left: List<Int>?, taken: [Int], copies: [Size]) -> Bool {
  counts = left else return not has_enough(copies, taken)
  counts.size == copies.size
    and every kind in 0..copies.size { 0 <= counts[kind] == copies[kind] - taken.count_of(kind) }
}
