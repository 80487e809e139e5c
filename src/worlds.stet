// Numbers the possible worlds from 0, with no gaps, and evaluates formulas in them on all cores.
import ./algebra
import ./batch { Batch, batch_size }
import ./census
import ./puzzle { Formula }
import ./space { Space }
import ./term { Term }
import ./world_set { Batching, WorldSet }

pub type Worlds {
  pub readonly space: Space,
  pub readonly codes: Frozen<List<u32>>,
  pub readonly all: Frozen<WorldSet>,
}

// A world is possible if it meets every given.
pub fn Worlds.new(space: Space, givens: [Formula]) -> Worlds {
  codes = Frozen.of(census.possible(space, givens))
  Worlds { space, all: Frozen.of(WorldSet.full(codes.size)), codes }
}

pub fn Worlds.count(self) -> Size { @codes.size }

pub fn Worlds.value_in(self, world: Int, formula: Formula) -> Int {
  formula.values(@batch([world]))[0]
}

// Returns the formula's value in every world.
pub fn Worlds.values(self, formula: Formula) -> List<Int> {
  var values = List.filled(@codes.size, 0)
  values.parallel_chunks(batch_size, (start, edit batch) => {
    batch.copy_from(formula.values(Batch.new(@space, copy @codes[start..start + batch.size])))
  })

  values
}

// The same, for a term whose range fits in a u32.
pub fn Worlds.small_values(self, term: Term) -> List<u32> {
  var values = List.filled(@codes.size, u32(0))
  values.parallel_chunks(batch_size, (start, edit part) => {
    var batch = Batch.new(@space, copy @codes[start..start + part.size])
    for at, value in term.safe_values(edit batch) { part[at] = u32(value) }
  })

  values
}

// Returns the worlds of `among` that meet the condition. It isn't evaluated in any other.
pub fn Worlds.meeting(self, condition: Formula, among: WorldSet) -> WorldSet {
  // The batches decide which of two mistakes is found first, so keep them apart from how the set is
  // stored.
  batching: Batching = if algebra.can_fail(condition.term, @space) { :numbered } else { :stored }
  among.filter_batches(batching, members => condition.values(@batch(members)))
}

fn Worlds.batch(self, members: [Int]) -> Batch {
  Batch.new(@space, members.map(world => @codes[world]))
}
