// Gives each world a label, so that two have the same one just if a view can't tell them apart.
import ./algebra { Numbering }
import ./puzzle { View }
import ./space { Digit }
import ./steps { Plan, Steps }
import ./world_set { WorldSet, word_bits, world_at }
import ./worlds { Worlds }

// Every label is below `limit`.
pub data Labels { source: Source, limit: Size }

pub type Source =
  | listed(List<u32>)
  | stepped(Frozen<Steps>)
  | digits(codes: Frozen<List<u32>>, high: Digit, low: Digit)  // These need no memory of their own.

// The labels of one word's worlds. A bit that has no world still gets a label below the limit.
pub type WordLabels = [u32; word_bits]

// Labels stay below these two, which a sweep uses as marks.
pub const unseen: u32 = 0xffff_ffff
pub const mixed: u32 = 0xffff_fffe

pub fn Labels.of(view: View, worlds: Worlds) -> Labels {
  terms = view.terms()
  if worlds.layout is :in_rows(grid) {
    plan =
      Plan.of(terms, grid, worlds.space) else panic("rows are only used if each view has a plan")
    return Labels {
      source: :stepped(Frozen.of(plan.carry_out(grid, worlds.space))),
      limit: plan.limit,
    }
  }

  variables = terms.filter_map(term => if term is :variable(index) { index } else { none })
  if variables.size == terms.size and worlds.space.digits_for(variables) is some((high, low)) {
    return Labels {
      source: :digits(worlds.codes(), high, low),
      limit: Size(high.radix * low.radix),
    }
  }

  // A sweep has a table with room for every label, so few of them should go unused.
  if Numbering.of(terms, worlds.space) is some(numbering) and numbering.limit <= worlds.count() {
    return Labels { source: :listed(worlds.small_values(numbering.label)), limit: numbering.limit }
  }

  var listing = Listing.new(worlds.count())
  for part in view.parts { listing.split(worlds.values(part)) }
  listing.into_labels()
}

// This is `label_of`, with a value even where that would panic.
pub spec fn Labels.label(self, world: Int) -> Int {
  opaque
  match @source {
    :listed(all) => if 0 <= world < all.size { Int(all[world]) } else { -1 }
    :stepped(steps) => steps.label(world)
    :digits(codes, high, low) => if 0 <= world < codes.size {
      joined_label(high, low, codes[world])
    } else {
      -1
    }
  }
}

pub spec fn Labels.covers(self, world: Int) -> Bool {
  match @source {
    :listed(all) => world < all.size
    :stepped(steps) => steps.grid.column_of(world) < steps.grid.axis.width
    :digits(codes, _, _) => world < codes.size
  }
}

pub spec fn Labels.suits(self, worlds: WorldSet) -> Bool {
  every world: Int {
    if worlds.contains(world) { @covers(world) }
  }
}

pub simd fn Labels.fill(self, place: u32, edit labels: WordLabels) {
  claim every bit in 0..32 {
    if @covers(32 * place + bit) { labels[bit] == @label(32 * place + bit) }
  }

  first = world_at(place, 0)
  match @source {
    :listed(all) => if first + word_bits <= all.size {
      for bit in 0..word_bits { labels[bit] = all[first + bit] }
    } else {
      for bit, label in all[first..] { labels[bit] = label }
    }
    :stepped(steps) => {
      (row, offset) = (steps.grid.row_of(place), steps.grid.offset_of(place))
      (step, last) = (steps.step_in(row), u32(steps.grid.axis.width - 1 - offset))
      lowest = steps.firsts[row] + step * u32(offset)
      for bit in 0..word_bits { labels[bit] = lowest + step * min(u32(bit), last) }
    }
    :digits(codes, high, low) => if codes.slice(first, first + word_bits) is some(own) {
      for bit in 0..word_bits { labels[bit] = joined(high, low, own[bit]) }
    } else {
      for bit, code in codes[first..] { labels[bit] = joined(high, low, code) }
    }
  }
}

pub fn Labels.label_of(self, world: Int) -> u32 {
  claim result == @label(world)

  match @source {
    :listed(all) => all[world]
    :stepped(steps) => steps.label_of(world)
    :digits(codes, high, low) => joined(high, low, codes[world])
  }
}

spec fn joined_label(high: Digit, low: Digit, code: u32) -> Int {
  opaque
  high.value_in(code) * low.radix + low.value_in(code)
}

inline fn joined(high: Digit, low: Digit, code: u32) -> u32 {
  claim result == joined_label(high, low, code)

  u32(u64(high.of(code)) * low.radix + low.of(code))
}

// Labels that are handed out as they're first needed. That works for any view.
pub type Listing { labels: List<u32>, limit: Size }

// Returns one group with every world in it, as for someone who sees nothing.
pub fn Listing.new(world_count: Size) -> Listing {
  Listing { labels: List.filled(world_count, u32(0)), limit: 1 }
}

pub fn Listing.into_labels(take self) -> Labels {
  Labels { limit: @limit, source: :listed(@labels) }
}

// Splits the groups, so that two worlds stay together only if they have the same value.
pub fn Listing.split(edit self, values: [Int]) {
  require values.size == @labels.size

  low = values.min() else return
  high = values.max() else return

  // A table with a slot for each label and value is much faster than hashing. Up to this size, it
  // takes less memory too.
  if (i128(high) - low + 1) * @limit <= 8 * values.size {
    span = high - low + 1
    var slots = List.filled(span * @limit, unseen)
    @relabel(values, (label, value, unused) => {
      edit slot = slots[label * span + (value - low)]
      if slot == unseen { slot = unused }
      slot
    })
  } else {
    var slots = Map<(u32, Int), u32>()
    @relabel(values, (label, value, unused) => slots.get_or_insert((label, value), unused))
  }
}

// `label_for` is given a world's old label and value, and the label to use if that pair is new.
inline fn Listing.relabel(edit self, values: [Int], label_for: fn(u32, Int, u32) -> u32) {
  require values.size == @labels.size

  var unused = u32(0)
  for world, value in values {
    label = label_for(@labels[world], value, unused)
    @labels[world] = label
    unused = max(unused, label + 1)
  }

  @limit = unused
}
