// Gives each world a label, so that two have the same one just if a view can't tell them apart.
import ./algebra { Numbering }
import ./grid { Grid }
import ./puzzle { View }
import ./space { Digit, Space, digits_are_unique }
import ./steps { Plan, Steps }
import ./term { Term }
import ./world_set { WorldSet, word_bits, world_at }
import ./worlds { Worlds, world_is_its_code }

// Every label is below `limit`.
pub data Labels { source: Source, limit: Size }

pub type Source =
  | listed(List<u32>)
  | stepped(Frozen<Steps>)
  | digits(codes: Frozen<List<u32>>, high: Digit, low: Digit)  // These need no memory of their own.

// The labels of one word's worlds. A bit that has no world still gets a label below the limit.
pub type WordLabels = [u32; word_bits]

// Labels stay below these two, which a sweep uses as marks.
pub const unseen: u32 = 0xffff_ffff
pub const mixed: u32 = 0xffff_fffe

// A table is much faster than hashing. Up to this size, it takes less memory too.
const max_slots_per_world = 8

// Whether two worlds have the same label just if they give these terms the same values.
pub spec fn Labels.are_for(self, terms: [Term], worlds: Worlds) -> Bool {
  opaque
  @suits(worlds.all.value) and every one: Int {
    every other: Int {
      if worlds.all.contains(one) and worlds.all.contains(other) {
        (@label(one) == @label(other)) == worlds.look_same(terms, one, other)
      }
    }
  }
}

pub fn Labels.of(view: View, worlds: Worlds) -> Labels {
  claim if succeeds { result.are_for(view.shown(), worlds) }

  // Without rows, a sweep's table grows with the worlds, however many the givens have ruled out.
  claim if succeeds and worlds.layout is :packed(codes) { result.limit <= max(8 * codes.size, 1) }

  terms = view.terms()
  if worlds.layout is :in_rows(grid) { return Labels.by_steps(terms, grid, worlds) }

  // A sweep has a table with room for every label, so few of them should go unused.
  count = worlds.codes().size
  if Labels.by_digits(terms, worlds) is some(labels)
      and labels.limit <= max_slots_per_world * count {
    return labels
  }

  if Numbering.of(terms, worlds.space) is some(numbering) and numbering.limit <= count {
    labels = Labels {
      source: :listed(worlds.small_values(numbering.label)),
      limit: numbering.limit,
    }

    proof formula_gives_labels(labels, numbering.label, terms, worlds)
    return labels
  }

  Labels.by_listing(view, worlds)
}

proof fn formula_gives_labels(labels: Labels, label: Term, terms: [Term], worlds: Worlds) {
  require algebra.is_label_for(label, terms, worlds.space)
  require every world: Int {
    if worlds.all.contains(world) {
      labels.covers(world) and labels.label(world) == label.value(worlds.assignment(world))
    }
  }

  claim labels.are_for(terms, worlds)

  prove every world: Int {
    if worlds.all.contains(world) { worlds.space.has_cards(worlds.assignment(world)) }
  } by {
    world_is_its_code(worlds, world)
  }
}

fn Labels.by_steps(terms: [Term], grid: Grid, worlds: Worlds) -> Labels {
  proved require identical(worlds.layout, :in_rows(grid))
  claim result.are_for(terms, worlds)

  plan = Plan.of(terms, grid, worlds.space) else panic("rows are only used if each view has a plan")
  labels = Labels {
    source: :stepped(Frozen.of(plan.carry_out(grid, worlds.space))),
    limit: plan.limit,
  }

  proof formula_gives_labels(labels, plan.label, terms, worlds)
  labels
}

fn Labels.by_digits(terms: [Term], worlds: Worlds) -> Labels? {
  claim if result is some(labels) { labels.are_for(terms, worlds) }

  var variables = List<Size>()
  for done, term in terms {
    invariant variables.size == done
      and every at in 0..done { terms[at] == :variable(variables[at]) }

    :variable(index) = term else return none
    variables.push(index)
  }

  (high, low) = try worlds.space.digits_for(variables)
  codes = worlds.codes()
  prove every one in 0..codes.size {
    every other in 0..codes.size {
      (joined_label(high, low, codes[one]) == joined_label(high, low, codes[other]))
        == worlds.look_same(terms, one, other)
    }
  } by {
    (a, b) = (codes[one], codes[other])
    digits_are_unique(
      low.radix,
      high.value_in(a),
      low.value_in(a),
      high.value_in(b),
      low.value_in(b),
    )
    variables_look_same(terms, variables, worlds.space, a, b)
    prove worlds.assignment(one) == worlds.space.assignment(a)
      and worlds.assignment(other) == worlds.space.assignment(b)
  }

  Labels { source: :digits(codes, high, low), limit: Size(high.radix * low.radix) }
}

proof fn variables_look_same(terms: [Term], variables: [Size], space: Space, one: Int, other: Int) {
  require variables.size == terms.size,
    every at in 0..terms.size { terms[at] == :variable(variables[at]) }
  claim space.agree_on(variables, one, other)
    == algebra.look_same(terms, space.assignment(one), space.assignment(other))
}

fn Labels.by_listing(view: View, worlds: Worlds) -> Labels {
  claim if succeeds { result.are_for(view.shown(), worlds) }
  claim if succeeds and worlds.layout is :packed(codes) { result.limit <= max(codes.size, 1) }

  count = worlds.codes().size
  var listing = Listing.new(count)
  for done, part in view.parts {
    invariant listing.labels.size == count and every one in 0..count {
      every other in 0..count {
        (listing.labels[one] == listing.labels[other]) == every at in 0..done {
          view.parts[at].term.value(worlds.assignment(one))
            == view.parts[at].term.value(worlds.assignment(other))
        }
      }
    }

    listing.split(worlds.values(part))
  }

  listing.into_labels()
}

// This is `label_of`, with a value even where that would panic.
pub spec fn Labels.label(self, world: Int) -> Int {
  opaque
  match @source {
    :listed(all) => if 0 <= world < all.size { Int(all[world]) } else { -1 }
    :stepped(steps) => steps.label(world)
    :digits(codes, high, low) => if 0 <= world < codes.size {
      joined_label(high, low, codes[world])
    } else {
      -1
    }
  }
}

pub spec fn Labels.covers(self, world: Int) -> Bool {
  match @source {
    :listed(all) => world < all.size
    :stepped(steps) => steps.grid.column_of(world) < steps.grid.axis.width
    :digits(codes, _, _) => world < codes.size
  }
}

pub spec fn Labels.suits(self, worlds: WorldSet) -> Bool {
  every world: Int {
    if worlds.contains(world) { @covers(world) }
  }
}

pub simd fn Labels.fill(self, place: u32, edit labels: WordLabels) {
  claim every bit in 0..32 {
    if @covers(32 * place + bit) { labels[bit] == @label(32 * place + bit) }
  }

  first = world_at(place, 0)
  match @source {
    :listed(all) => if first + word_bits <= all.size {
      for bit in 0..word_bits { labels[bit] = all[first + bit] }
    } else {
      for bit, label in all[first..] { labels[bit] = label }
    }
    :stepped(steps) => {
      (row, offset) = (steps.grid.row_of(place), steps.grid.offset_of(place))
      (step, last) = (steps.step_in(row), u32(steps.grid.axis.width - 1 - offset))
      lowest = steps.firsts[row] + step * u32(offset)
      for bit in 0..word_bits { labels[bit] = lowest + step * min(u32(bit), last) }
    }
    :digits(codes, high, low) => if codes.slice(first, first + word_bits) is some(own) {
      for bit in 0..word_bits { labels[bit] = joined(high, low, own[bit]) }
    } else {
      for bit, code in codes[first..] { labels[bit] = joined(high, low, code) }
    }
  }
}

pub fn Labels.label_of(self, world: Int) -> u32 {
  claim result == @label(world)

  match @source {
    :listed(all) => all[world]
    :stepped(steps) => steps.label_of(world)
    :digits(codes, high, low) => joined(high, low, codes[world])
  }
}

spec fn joined_label(high: Digit, low: Digit, code: u32) -> Int {
  opaque
  high.value_in(code) * low.radix + low.value_in(code)
}

inline fn joined(high: Digit, low: Digit, code: u32) -> u32 {
  claim result == joined_label(high, low, code)

  u32(u64(high.of(code)) * low.radix + low.of(code))
}

// Labels that are handed out as they're first needed. That works for any view.
pub type Listing { labels: List<u32>, limit: Size }
  claim @limit <= max(@labels.size, 1)

// Returns one group with every world in it, as for someone who sees nothing.
pub fn Listing.new(world_count: Size) -> Listing {
  Listing { labels: List.filled(world_count, u32(0)), limit: 1 }
}

pub fn Listing.into_labels(take self) -> Labels {
  Labels { limit: @limit, source: :listed(@labels) }
}

// Splits the groups, so that two worlds stay together only if they have the same value.
pub fn Listing.split(edit self, values: [Int]) {
  require values.size == @labels.size
  claim @labels.size == values.size and every one in 0..values.size {
    every other in 0..values.size {
      (@labels[one] == @labels[other])
        == ((old @labels)[one] == (old @labels)[other] and values[one] == values[other])
    }
  }

  low = values.min() else return
  high = values.max() else return

  // The table has a slot for each label and value.
  if (i128(high) - low + 1) * @limit <= max_slots_per_world * values.size {
    span = high - low + 1

    @limit = relabel_by_table(edit @labels, values, low, span, span * @limit)
  } else {
    @limit = relabel_by_hash(edit @labels, values)
  }
}

spec fn slot_for(label: Int, value: Int, low: Int, span: Int) -> Int {
  opaque
  label * span + (value - low)
}

// These two give each pair of an old label and a value a new label, and return how many there are.
fn relabel_by_table(edit labels: [u32], values: [Int], low: Int, span: Int, size: Int) -> Size {
  require values.size == labels.size
  claim result <= values.size
  claim every one in 0..values.size {
    every other in 0..values.size {
      (labels[one] == labels[other])
        == (slot_for((old labels)[one], values[one], low, span)
          == slot_for((old labels)[other], values[other], low, span))
    }
  }

  var slots = List.filled(size, unseen), unused = u32(0)
  spec var owners = List<Int>()
  for world, value in values {
    invariant owners.size == unused
      and every slot in 0..slots.size { slots[slot] == unseen or owners.get(slots[slot]) == slot }
    invariant every done in 0..world {
      labels[done] < unused
        and slots.get(slot_for((old labels)[done], values[done], low, span)) == labels[done]
    }

    at = labels[world] * span + (value - low)
    if slots[at] == unseen {
      slots[at] = unused
      unused += 1
      spec owners = owners + [at]
    }

    labels[world] = slots[at]
  }

  unused
}

fn relabel_by_hash(edit labels: [u32], values: [Int]) -> Size {
  require values.size == labels.size
  claim result <= values.size
  claim every one in 0..values.size {
    every other in 0..values.size {
      (labels[one] == labels[other])
        == ((old labels)[one] == (old labels)[other] and values[one] == values[other])
    }
  }

  var slots = Map<(u32, Int), u32>()
  spec var owners = List<(u32, Int)>()
  for world, value in values {
    invariant owners.size == slots.size and every pair: (u32, Int) {
      if slots.get(pair) is some(label) { owners.get(label) == pair }
    }

    invariant every done in 0..world {
      slots.get(((old labels)[done], values[done])) == labels[done]
    }

    key = (labels[world], value)
    spec owners = if slots.has(key) { owners } else { owners + [key] }
    labels[world] = slots.get_or_insert(key, u32(slots.size))
  }

  slots.size
}
