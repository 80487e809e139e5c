// Some worlds whose formulas are evaluated together. A variable is read out of their codes the
// first time that it's needed.
import ./space { Assignment, Space }

// A few lists of this many values fit in a core's nearest cache.
pub const batch_size = 1024

pub type Batch { space: read Space, codes: List<u32>, columns: List<List<Int>> }
  claim @columns.size == @space.variable_count()
  claim every column in @columns { column.size == 0 or column.size == @codes.size }

// The values in one of the worlds.
pub spec fn Batch.assignment(self, at: Int) -> Assignment {
  opaque

  claim result.values.size == @columns.size
    and every variable in 0..@columns.size { result.values[variable] == @value(variable, at) }

  Assignment { values: range_list(0, @columns.size).map(variable => @value(variable, at)) }
}

spec fn Batch.value(self, variable: Int, at: Int) -> Int {
  if not (0 <= variable < @columns.size and 0 <= at < @codes.size) { return 0 }
  if at < @columns[variable].size {
    @columns[variable][at]
  } else {
    @space.value(variable, @codes[at])
  }
}

pub spec fn Batch.has_worlds_of(self, other: Batch) -> Bool {
  @codes.size == other.codes.size
    and every at in 0..@codes.size { @assignment(at) == other.assignment(at) }
}

pub fn Batch.new(space: Space, take codes: List<u32>) -> Batch {
  claim result.size() == codes.size
    and every at in 0..codes.size { result.assignment(at) == space.assignment(codes[at]) }

  Batch { space, codes, columns: List.filled(space.variable_count(), List<Int>()) }
}

// Gives a variable these values, whatever the codes say.
pub fn Batch.with_column(take self, variable: Size, take values: List<Int>) -> Batch {
  require values.size == @codes.size, variable < @columns.size
  claim result.size() == @size()
  claim every at in 0..values.size {
    result.assignment(at) == @assignment(at).with_value(variable, values[at])
  }

  @columns[variable] = values
  self
}

pub fn Batch.size(self) -> Size { @codes.size }

// Makes a variable's column ready.
pub fn Batch.load(edit self, variable: Size) {
  claim @has_worlds_of(old self)

  if @columns[variable].is_empty() { @columns[variable] = @space.values(variable, @codes) }
}

// Returns a loaded variable's value in each of the worlds.
pub fn Batch.column(self, variable: Size) -> [Int] {
  require variable < @columns.size, @columns[variable].size == @codes.size
  claim result.size == @size()
    and every at in 0..result.size { @assignment(at).value(variable) == result[at] }

  @columns[variable]
}

// Returns a batch of the worlds at these positions.
pub fn Batch.select(self, positions: [Int]) -> Batch {
  claim result.size() == positions.size
    and every at in 0..positions.size { result.assignment(at) == @assignment(positions[at]) }

  Batch {
    space: @space,
    codes: positions.map(at => @codes[at]),
    columns: @columns.map(column => picked(column, positions)),
  }
}

fn picked(column: [Int], positions: [Int]) -> List<Int> {
  claim result.size == if column.size == 0 { 0 } else { positions.size }
  claim every at in 0..result.size { column.get(positions[at]) == result[at] }

  if column.is_empty() { [] } else { positions.map(at => column[at]) }
}
