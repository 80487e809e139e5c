// Numbers the possible worlds in the order of their codes, and evaluates formulas in them on all
// cores.
import ./algebra
import ./batch { Batch, batch_size }
import ./census
import ./grid { Grid }
import ./puzzle { Formula }
import ./space { Space }
import ./term { Term }
import ./world_set { Batching, WorldSet }

pub type Worlds {
  pub readonly space: Space,
  pub readonly layout: Layout,
  pub readonly all: Frozen<WorldSet>,
}

// Packed worlds are numbered from 0 with no gaps, and each has its code in the list.
pub type Layout = packed(codes: Frozen<List<u32>>) | in_rows(Grid)

// A world is possible if it meets every given. The worlds may only be laid out in rows if there are
// at least `min_for_rows` of them, and never if that's none.
pub fn Worlds.new(space: Space, givens: [Formula], min_for_rows: Int? = none) -> Worlds {
  match take census.possible(space, givens, min_for_rows) {
    :bits(grid, all) => Worlds { space, layout: :in_rows(grid), all: Frozen.of(all) }
    :codes(codes) => {
      Worlds { space, all: Frozen.of(WorldSet.full(codes.size)), layout: :packed(Frozen.of(codes)) }
    }
  }
}

pub fn Worlds.count(self) -> Size { @all.count() }

pub fn Worlds.value_in(self, world: Int, formula: Formula) -> Int {
  formula.values(@batch([world]))[0]
}

pub fn Worlds.codes(self) -> Frozen<List<u32>> {
  :packed(codes) = @layout else panic("only packed worlds have a list of codes")
  codes
}

// Returns the formula's value in every packed world.
pub fn Worlds.values(self, formula: Formula) -> List<Int> {
  codes = @codes()
  var values = List.filled(codes.size, 0)
  values.parallel_chunks(batch_size, (start, edit part) => {
    part.copy_from(formula.values(Batch.new(@space, copy codes[start..start + part.size])))
  })

  values
}

// The same, for a term whose range fits in a u32.
pub fn Worlds.small_values(self, term: Term) -> List<u32> {
  codes = @codes()
  var values = List.filled(codes.size, u32(0))
  values.parallel_chunks(batch_size, (start, edit part) => {
    var batch = Batch.new(@space, copy codes[start..start + part.size])
    for at, value in term.safe_values(edit batch) { part[at] = u32(value) }
  })

  values
}

// Returns the worlds of `among` that meet the condition. It can't fail in any other.
pub fn Worlds.meeting(self, condition: Formula, among: WorldSet) -> WorldSet {
  if @layout is :in_rows(grid) and algebra.ignores(condition.term, grid.axis.variable) {
    return among.filter_chunks((places, words, edit kept) => {
      var batch = grid.row_starts(@space, places.map(place => grid.row_of(place)))
      for at, truth in condition.term.safe_values(edit batch) {
        kept[at] = if truth == 1 { words[at] } else { 0 }
      }
    })
  }

  // The batches decide which of two mistakes is found first, so keep them apart from how the set is
  // stored.
  batching: Batching = if algebra.can_fail(condition.term, @space) { :numbered } else { :stored }
  among.filter_batches(batching, members => condition.values(@batch(members)))
}

fn Worlds.batch(self, members: [Int]) -> Batch {
  match @layout {
    :packed(codes) => Batch.new(@space, members.map(world => codes[world]))
    :in_rows(grid) => grid.batch(@space, members)
  }
}
