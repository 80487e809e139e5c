// Some worlds whose formulas are evaluated together. A variable is read out of their codes the
// first time that it's needed.
import ./space { Space }

// A few lists of this many values fit in a core's nearest cache.
pub const batch_size = 1024

pub type Batch { space: read Space, codes: List<u32>, columns: List<List<Int>> }

pub fn Batch.new(space: Space, take codes: List<u32>) -> Batch {
  Batch { space, codes, columns: List.filled(space.variable_count(), List<Int>()) }
}

// Gives a variable these values, whatever the codes say.
pub fn Batch.with_column(take self, variable: Size, take values: List<Int>) -> Batch {
  @columns[variable] = values
  self
}

pub fn Batch.size(self) -> Size { @codes.size }

// Returns a variable's value in each of the worlds.
pub fn Batch.column(edit self, variable: Size) -> edit [Int] {
  if @columns[variable].is_empty() { @columns[variable] = @space.values(variable, @codes) }
  @columns[variable]
}

// Returns a batch of the worlds at these positions.
pub fn Batch.select(self, positions: [Int]) -> Batch {
  var part = Batch.new(@space, positions.map(at => @codes[at]))
  for variable, column in @columns {
    if not column.is_empty() { part.columns[variable] = positions.map(at => column[at]) }
  }

  part
}
