// Numbers the possible worlds from 0, with no gaps, and evaluates formulas in them on all cores.
import ./algebra
import ./batch { Batch, batch_size }
import ./census
import ./puzzle { Formula }
import ./space { Space }
import ./world_set { Batching, WorldSet }

pub type Worlds { space: Space, codes: List<u32> }

// A world is possible if it meets every given.
pub fn Worlds.new(space: Space, givens: [Formula]) -> Worlds {
  Worlds { space, codes: census.possible(space, givens) }
}

pub fn Worlds.count(self) -> Size { @codes.size }

pub fn Worlds.value_in(self, world: Int, formula: Formula) -> Int {
  formula.values(@batch([world]))[0]
}

// Returns the formula's value in every world.
pub fn Worlds.values(self, formula: Formula) -> List<Int> {
  var values = List.filled(@codes.size, 0)
  values.parallel_chunks(batch_size, (start, edit batch) => {
    batch.copy_from(formula.values(Batch.new(@space, copy @codes[start..start + batch.size])))
  })

  values
}

// Returns the worlds of `among` that meet the condition. It isn't evaluated in any other.
pub fn Worlds.meeting(self, condition: Formula, among: WorldSet) -> WorldSet {
  // The batches decide which of two mistakes is found first, so keep them apart from how the set is
  // stored.
  batching: Batching = if algebra.can_fail(condition.term, @space) { :numbered } else { :stored }
  among.filter_batches(batching, members => condition.values(@batch(members)))
}

fn Worlds.batch(self, members: [Int]) -> Batch {
  Batch.new(@space, members.map(world => @codes[world]))
}
