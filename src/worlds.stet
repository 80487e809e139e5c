// Numbers the possible worlds from 0, with no gaps, and evaluates formulas in them on all cores.
import parallel
import ./batch { Batch, batch_size }
import ./puzzle { Formula, Mistake }
import ./space { Space }
import ./world_set { WorldSet }

pub type Worlds { space: Space, codes: List<u32> }

// A world is possible if it meets every given. Each given is only tried on the worlds that met
// those before it.
pub fn Worlds.new(space: Space, givens: [Formula]) -> Worlds {
  codes = parallel.fold(
    space.code_count.ceil_div(batch_size),
    64,
    List<u32>(),
    (edit possible, batch) => {
      start = batch * batch_size
      var candidates = space.codes_in(start, min(start + batch_size, space.code_count))
      for given in givens {
        keep_true(edit candidates, evaluate(given, space, candidates))
      }

      possible.extend(candidates)
    },
    (edit possible, take later) => possible.append(later),
  )

  Worlds { space, codes }
}

pub fn Worlds.count(self) -> Size { @codes.size }

pub fn Worlds.value_in(self, world: Int, formula: Formula) -> Int {
  evaluate(formula, @space, [@codes[world]])[0]
}

// Returns the formula's value in every world.
pub fn Worlds.values(self, formula: Formula) -> List<Int> {
  var values = List.filled(@codes.size, 0)
  values.parallel_chunks(batch_size, (start, edit batch) => {
    batch.copy_from(evaluate(formula, @space, @codes[start..start + batch.size]))
  })

  values
}

// Returns the worlds of `among` that meet the condition. It isn't evaluated in any other.
pub fn Worlds.meeting(self, condition: Formula, among: WorldSet) -> WorldSet {
  among.filter_batches(batch_size / 64, batch => {
    evaluate(condition, @space, batch.map(world => @codes[world]))
  })
}

fn evaluate(formula: Formula, space: Space, codes: [u32]) -> List<Int> {
  var batch = Batch.new(space, codes)
  formula.term.values(edit batch) catch e {
    fail Mistake { line: formula.line, message: "`{formula.text}` {e.message} in some world" }
  }
}

fn keep_true(edit codes: List<u32>, truths: [Int]) {
  var kept = 0
  for at, truth in truths {
    codes[kept] = codes[at]
    kept += truth
  }

  codes.truncate(kept)
}
