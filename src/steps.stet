// Labels that rise by equal steps along each row of a grid, so that only the first has to be
// stored.
import ./algebra { Numbering, folded }
import ./batch { batch_size }
import ./grid { Grid }
import ./sieve { segment_size }
import ./space { Space }
import ./term { Term }
import ./world_set { WorldSet, seek, word_bits }

pub type Steps {
  pub readonly grid: Grid,
  pub readonly firsts: List<u32>,
  pub readonly pace: Pace,
  pub readonly limit: Size,
}

// The step is 0 for a view such as x, 1 for x + y, and each row's own for x * y. That's never 0.
pub type Pace = level | unit | strided(List<u32>)

// How to make a view's Steps. They're only worth having if there are at least `min_worlds`.
pub type Plan { label: Term, step: Term, pub readonly limit: Size, pub readonly min_worlds: Int }

// This many worlds are sieved however thinly they're spread, since hashing their labels would take
// about a gigabyte.
const max_hashed_worlds = 1 << 24

pub fn Plan.of(terms: [Term], grid: Grid, space: Space) -> Plan? {
  Numbering { label, limit } = try Numbering.of(try arranged(terms, grid, space), space)
  step = try algebra.slope_of(label, grid.axis.variable)
  if step is :constant(0) | :constant(1) {
    return Plan { label, step, limit, min_worlds: limit / 2 }
  }

  if (try algebra.range_of(step, space)).low <= 0 or not sieve.can_sweep(grid) { return none }

  // A sieve clears a note for each label, and looks at every row in each of its segments.
  visits = grid.row_count * (limit / segment_size)
  Plan { label, step, limit, min_worlds: min(max(limit / 16, visits), max_hashed_worlds) }
}

// Returns terms that tell the same worlds apart. Those that change along a row come last, and rise.
fn arranged(terms: [Term], grid: Grid, space: Space) -> List<Term>? {
  var level = List<Term>(), rising = List<(Term, Term)>()
  for term in terms {
    slope = try algebra.slope_of(term, grid.axis.variable)
    if slope is :constant(0) {
      level.push(term)
    } else if (try algebra.range_of(slope, space)).high < 0 {
      rising.push((negated(term), negated(slope)))
    } else {
      rising.push((term, slope))
    }
  }

  // One that rises by 1 can cancel others' steps. Seeing y and x + y is the same as seeing y and x.
  at = rising.find_where(((_, slope)) => slope is :constant(1))
    else return level + rising.map(((term, _)) => term)
  (unit, _) = rising.remove(at)
  others = rising.map(((term, slope)) => if slope is :constant(_) {
    rest = folded(:subtract, copy term, folded(:multiply, copy unit, copy slope))
    algebra.substituted(rest, grid.axis.variable, grid.axis.low)  // This narrows its range.
  } else {
    term
  })

  level + others + [unit]
}

fn negated(term: Term) -> Term { folded(:subtract, :constant(0), term) }

pub fn Plan.carry_out(self, grid: Grid, space: Space) -> Steps {
  pace: Pace = match @step {
    :constant(0) => :level
    :constant(1) => :unit
    else => :strided(at_row_starts(@step, grid, space))
  }

  Steps { grid, firsts: at_row_starts(@label, grid, space), pace, limit: @limit }
}

fn at_row_starts(term: Term, grid: Grid, space: Space) -> List<u32> {
  var values = List.filled(grid.row_count, u32(0))
  values.parallel_chunks(batch_size, (start, edit part) => {
    var batch = grid.row_starts(space, List.filled_by(part.size, at => u32(start + at)))
    for at, value in term.safe_values(edit batch) { part[at] = u32(value) }
  })

  values
}

pub fn Steps.can_slide(self) -> Bool { @pace is :level | :unit }

pub spec fn Steps.first(self, row: Int) -> Int {
  if 0 <= row < @firsts.size { Int(@firsts[row]) } else { 0 }
}

pub spec fn Steps.step(self, row: Int) -> Int {
  match @pace {
    :level => 0
    :unit => 1
    :strided(strides) => if 0 <= row < strides.size { Int(strides[row]) } else { 0 }
  }
}

pub spec fn Steps.label(self, world: Int) -> Int {
  opaque
  row = @grid.row_at(world / 32)
  @first(row) + @step(row) * @grid.column_of(world)
}

pub inline fn Steps.step_in(self, row: Int) -> u32 {
  claim result == @step(row)

  match @pace {
    :level => 0
    :unit => 1
    :strided(strides) => strides[row]
  }
}

pub fn Steps.label_of(self, world: Int) -> u32 {
  claim result == @label(world)

  row = @grid.row_of(u32(world / word_bits))
  @firsts[row] + @step_in(row) * u32(world - @grid.start_of(row))
}

// Returns the survivors that have this label.
pub fn Steps.members(self, label: u32, survivors: WorldSet) -> WorldSet {
  claim result.is_stored_within(survivors)

  var places = List<u32>(), words = List<u32>(), at: Size = 0
  for row, first in @firsts {
    invariant every place in places { survivors.places.has(place) }

    (step, distance) = (Int(@step_in(row)), Int(label) - first)
    if not (0 <= distance <= step * (@grid.axis.width - 1)) { continue }
    if step > 0 and distance % step != 0 { continue }

    start = @grid.start_of(row) + if step == 0 { 0 } else { distance / step }
    end = if step == 0 { @grid.start_of(row + 1) } else { start + 1 }
    mask = if step == 0 { u32.max_value() } else { u32(1) << (start % word_bits) }
    at = seek(survivors.places, at, start / word_bits)
    while at < survivors.places.size and word_bits * Int(survivors.places[at]) < end {
      invariant every place in places { survivors.places.has(place) }

      places.push(survivors.places[at])
      words.push(survivors.words[at] & mask)
      at += 1
    }
  }

  WorldSet.new(places, words)
}
