// Sorts worlds into groups that look the same, and sweeps the groups to find what someone knows.
//
// A sweep never gathers a group's members. It passes over the survivors twice, in order: once to
// note something about each one's group, and once to read those notes back.
import ./world_set { WorldSet }

// Each world has a label below `limit`, and worlds with the same label make up a group.
pub type Groups { labels: List<Label>, limit: Size }
  claim every label in @labels { label < @limit }

type Label = u32 where it < mixed

// Labels stay below these two, which a sweep uses as marks.
const unseen: u32 = 0xffff_ffff
const mixed: u32 = 0xffff_fffe

// Returns one group with every world in it, as for someone who sees nothing.
pub fn Groups.single(world_count: Size) -> Groups {
  Groups { labels: List<Label>.filled(world_count, 0), limit: 1 }
}

// Splits the groups, so that two worlds stay together only if they have the same value.
pub fn Groups.split(edit self, values: [Int]) {
  require values.size == @labels.size

  low = values.min() else return
  high = values.max() else return

  // A table with a slot for each label and value is much faster than hashing. Up to this size, it
  // takes less memory too.
  if (i128(high) - low + 1) * @limit <= 8 * values.size {
    span = high - low + 1
    var slots = List.filled(span * @limit, unseen)
    @relabel(values, (label, value, unused) => {
      edit slot = slots[label * span + (value - low)]
      if slot == unseen { slot = unused }
      slot
    })
  } else {
    var slots = Map<(u32, Int), u32>()
    @relabel(values, (label, value, unused) => slots.get_or_insert((label, value), unused))
  }
}

// `label_for` is given a world's old label and value, and the label to use if that pair is new.
inline fn Groups.relabel(edit self, values: [Int], label_for: fn(u32, Int, u32) -> u32) {
  require values.size == @labels.size

  var unused = u32(0)
  for world, value in values {
    label = label_for(@labels[world], value, unused)
    @labels[world] = label
    unused = max(unused, label + 1)
  }

  @limit = unused
}

pub inline fn Groups.look_same(self, one: Int, other: Int) -> Bool {
  @labels[one] == @labels[other]
}

// Returns the survivors whose group has some worlds that are in `holds`, and some that aren't.
pub fn Groups.doubts_whether(self, survivors: WorldSet, holds: WorldSet) -> WorldSet {
  var sides = List.filled(@limit, u8(0))
  holds.each(world => { sides[@labels[world]] = 1 })
  survivors.without(holds).each(world => { sides[@labels[world]] |= 2 })
  survivors.filter(world => sides[@labels[world]] == 3)
}

// Returns the survivors whose group has worlds from more than one of the subject's groups.
pub fn Groups.doubts_which(self, survivors: WorldSet, subject: Groups) -> WorldSet {
  var found = List.filled(@limit, unseen)
  survivors.each(world => {
    edit earlier = found[@labels[world]]
    answer = subject.labels[world]
    earlier = if (earlier == unseen) | (earlier == answer) { answer } else { mixed }
  })

  survivors.filter(world => found[@labels[world]] == mixed)
}

// Returns whether there are survivors, and all of them are in the same group.
pub fn Groups.is_one_left(self, survivors: WorldSet) -> Bool {
  claim result == any one: Int {
    survivors.is_set(one) and every other: Int {
      if survivors.is_set(other) {
        @look_same(survivors.world_in(one), survivors.world_in(other))
      }
    }
  }

  first = survivors.first() else return false
  survivors.first_where(world => not @look_same(world, first)) is none
}

// Returns the first survivor of each group that has any.
pub fn Groups.one_of_each(self, survivors: WorldSet) -> WorldSet {
  var firsts = List.filled(@limit, unseen)
  survivors.each(world => {
    edit first = firsts[@labels[world]]
    first = min(first, u32(world))
  })

  survivors.filter(world => firsts[@labels[world]] == world)
}
