// Lays the worlds out in rows. Along a row, the last variable counts up and the others stay the
// same, so a formula such as x + y or x * y changes by equal steps.
//
// Every row gets 2^shift words, and has a bit for each card of the last deck, even one that the row
// has already dealt. So this numbering has gaps, but it's in the same order as the codes.
import ./batch { Batch }
import ./space {
  Assignment, Axis, Space, assignment_in_row, axis_is_last, columns_rise, digits_are_columns,
}
import ./world_set { WorldSet, word_bits }

part proofs/grid

pub type Grid { pub readonly axis: Axis, pub readonly row_count: Size, pub readonly shift: Shift }
  claim 0 < @axis.radix and @axis.width <= 32 * (1 << @shift)
  claim @row_count * (1 << @shift) <= 1 << 32

type Shift = Int where 0 <= it < 32

// Shorter rows have too few worlds to share the work of a row.
const min_width = 8

pub spec fn Grid.is_for(self, space: Space) -> Bool {
  space.has_axis(@axis) and @row_count * @axis.radix == space.code_count
}

pub fn Grid.of(space: Space) -> Grid? {
  claim if result is some(grid) { grid.is_for(space) }

  axis = try space.axis()
  proof axis_is_last(space, axis)
  if axis.width < min_width { return none }
  shift = u64((axis.width - 1) / word_bits).bit_width()
  row_count = space.code_count / axis.radix
  if row_count << shift > u32.max_value() { return none }  // A place has 32 bits.
  Grid { axis, row_count, shift }
}

pub fn Grid.place_count(self) -> Size {
  claim result == @first_place(@row_count)

  @row_count << @shift
}

// The place of a row's first word.
pub spec fn Grid.first_place(self, row: Int) -> Int {
  opaque
  row * (1 << @shift)
}

pub spec fn Grid.row_at(self, place: Int) -> Int {
  opaque

  claim if place >= 0 {
    result >= 0 and 0 <= @first_place(result) <= place < @first_place(result + 1)
  }

  place / (1 << @shift)
}

// How far along its row a world is.
pub spec fn Grid.column_of(self, world: Int) -> Int {
  world - 32 * @first_place(@row_at(world / 32))
}

// Whether none of the worlds is in the padding at the end of a row.
pub spec fn Grid.has_room_for(self, worlds: WorldSet) -> Bool {
  every world: Int {
    if worlds.contains(world) { @column_of(world) < @axis.width }
  }
}

pub inline fn Grid.row_of(self, place: u32) -> u32 {
  claim result == @row_at(place)

  place >> @shift
}

// Returns how far along its row a word starts.
pub inline fn Grid.offset_of(self, place: u32) -> Int {
  claim result == 32 * (place - @first_place(@row_at(place)))

  word_bits * Int(place & ((u32(1) << @shift) - 1))
}

// Returns the number of the world at the start of a row.
pub inline fn Grid.start_of(self, row: Int) -> Int {
  claim result == 32 * @first_place(row)

  word_bits * (row << @shift)
}

// The values that are some way along a row.
pub spec fn Grid.assignment_at(self, space: Space, row: Int, column: Int) -> Assignment {
  space.assignment(row * @axis.radix).with_value(@axis.variable, @axis.low + column)
}

pub spec fn Grid.assignment(self, space: Space, world: Int) -> Assignment {
  @assignment_at(space, @row_at(world / 32), @column_of(world))
}

// Whether a number stands for a way that the values can fall, and isn't one of the gaps.
pub spec fn Grid.is_world(self, space: Space, world: Int) -> Bool {
  row = @row_at(world / 32)
  world >= 0
    and row < @row_count
    and @column_of(world) < @axis.width
    and not space.is_dealt(@axis, row, @column_of(world), @axis.variable)
}

// Returns the worlds at the starts of some rows, whether or not they're possible.
pub fn Grid.row_starts(self, space: Space, rows: [u32]) -> Batch {
  claim result.size() == rows.size
    and every at in 0..rows.size { result.assignment(at) == @assignment_at(space, rows[at], 0) }

  radix = u32(@axis.radix)
  Batch.new(space, rows.map(row => row * radix))
    .with_column(@axis.variable, List.filled(rows.size, @axis.low))
}

pub fn Grid.batch(self, space: Space, worlds: [Int]) -> Batch {
  claim result.size() == worlds.size
  claim every at in 0..worlds.size {
    if worlds[at] >= 0 { result.assignment(at) == @assignment(space, worlds[at]) }
  }

  radix = u32(@axis.radix)
  Batch.new(space, worlds.map(world => @row_of(u32(world / word_bits)) * radix))
    .with_column(@axis.variable, worlds.map(world => @axis.low + @column(world)))
}

pub inline fn Grid.column(self, world: Int) -> Int {
  claim if world >= 0 { result == @column_of(world) }

  world & ((word_bits << @shift) - 1)
}
