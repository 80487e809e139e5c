// Labels that rise by equal steps along each row of a grid, so that only the first has to be
// stored.
import ./algebra { Numbering, folded, is_label_for, is_slope_of, look_same }
import ./batch { batch_size }
import ./grid { Grid }
import ./linear { values_along_rows }
import ./sieve { segment_size }
import ./space { Assignment, Space }
import ./term { Term }
import ./world_set { WorldSet, seek, word_bits }

pub type Steps {
  pub readonly grid: Grid,
  pub readonly firsts: List<u32>,
  pub readonly pace: Pace,
  pub readonly limit: Size,
}

// The step is 0 for a view such as x, 1 for x + y, and each row's own for x * y. That's never 0.
pub type Pace = level | unit | strided(List<u32>)

// How to make a view's Steps. They're only worth having if there are at least `min_worlds`.
pub type Plan {
  pub readonly label: Term,
  step: Term,
  pub readonly limit: Size,
  pub readonly min_worlds: Int,
}

// This many worlds are sieved however thinly they're spread, since hashing their labels would take
// about a gigabyte.
const max_hashed_worlds = 1 << 24

pub spec fn Plan.is_for(self, terms: [Term], grid: Grid, space: Space) -> Bool {
  is_label_for(@label, terms, space) and is_slope_of(@step, @label, grid.axis.variable)
}

pub fn Plan.of(terms: [Term], grid: Grid, space: Space) -> Plan? {
  proved require grid.is_for(space)
  claim if result is some(plan) { plan.is_for(terms, grid, space) }

  Numbering { label, limit } = try Numbering.of(try arranged(terms, grid, space), space)
  step = try algebra.slope_of(label, grid.axis.variable)
  if step is :constant(0) | :constant(1) {
    return Plan { label, step, limit, min_worlds: limit / 2 }
  }

  if (try algebra.range_of(step, space)).low <= 0 or not sieve.can_sweep(grid) { return none }

  // A sieve clears a note for each label, and looks at every row in each of its segments.
  visits = grid.row_count * (limit / segment_size)
  Plan { label, step, limit, min_worlds: min(max(limit / 16, visits), max_hashed_worlds) }
}

// Returns terms that tell the same worlds apart. Those that change along a row come last, and rise.
fn arranged(terms: [Term], grid: Grid, space: Space) -> List<Term>? {
  proved require grid.is_for(space)
  claim if result is some(others) { show_the_same(others, terms, space) }

  var level = List<Term>(), rising = List<Term>()
  for done, term in terms {
    invariant every one: Assignment {
      every other: Assignment {
        look_same(terms[..done], one, other)
          == (look_same(level, one, other) and look_same(rising, one, other))
      }
    }

    slope = try algebra.slope_of(term, grid.axis.variable)
    if slope is :constant(0) {
      level.push(term)
    } else if (try algebra.range_of(slope, space)).high < 0 {
      rising.push(folded(:subtract, :constant(0), term))
    } else {
      rising.push(term)
    }
  }

  level + with_steps_canceled(rising, grid, space)
}

spec fn show_the_same(terms: [Term], others: [Term], space: Space) -> Bool {
  every one: Assignment {
    every other: Assignment {
      if space.has_cards(one) and space.has_cards(other) {
        look_same(terms, one, other) == look_same(others, one, other)
      }
    }
  }
}

// One that rises by 1 can cancel others' steps. Seeing y and x + y is the same as seeing x and y.
fn with_steps_canceled(rising: [Term], grid: Grid, space: Space) -> List<Term> {
  proved require grid.is_for(space)
  claim show_the_same(result, rising, space)

  unit_at = find_unit(rising, grid.axis.variable) else return rising
  unit = rising[unit_at]
  var others = List<Term>()
  for at, term in rising {
    invariant every one: Assignment {
      every other: Assignment {
        if space.has_cards(one)
            and space.has_cards(other)
            and unit.value(one) == unit.value(other) {
          look_same(others, one, other) == look_same(rising[..at], one, other)
        }
      }
    }

    if at != unit_at { others.push(canceled(term, unit, grid, space)) }
  }

  others + [unit]
}

fn find_unit(terms: [Term], axis: Size) -> Size? {
  claim if result is some(at) {
    at < terms.size and is_slope_of(:constant(1), terms[at], axis)
  }

  for at, term in terms {
    if algebra.slope_of(term, axis) is some(:constant(1)) { return at }
  }

  none
}

fn canceled(term: Term, unit: Term, grid: Grid, _space: Space) -> Term {
  proved require grid.is_for(_space) and is_slope_of(:constant(1), unit, grid.axis.variable)
  claim every one: Assignment {
    every other: Assignment {
      if _space.has_cards(one)
          and _space.has_cards(other)
          and unit.value(one) == unit.value(other) {
        (result.value(one) == result.value(other)) == (term.value(one) == term.value(other))
      }
    }
  }

  axis = grid.axis
  some(:constant(slope)) = algebra.slope_of(term, axis.variable) else return term
  rest = folded(:subtract, copy term, folded(:multiply, copy unit, :constant(slope)))
  level = algebra.substituted(rest, axis.variable, axis.low)  // This narrows its range.
  prove every assignment: Assignment {
    if _space.has_cards(assignment) {
      level.value(assignment) == term.value(assignment) - unit.value(assignment) * slope
    }
  } by {
    moved = assignment.with_value(axis.variable, axis.low)
    prove assignment.differs_only_in(moved, axis.variable)
      and axis.variable < assignment.values.size
    prove term.value(moved) - term.value(assignment)
      == slope * (unit.value(moved) - unit.value(assignment))
  }

  level
}

pub fn Plan.carry_out(self, grid: Grid, space: Space) -> Steps {
  proved require grid.is_for(space) and is_slope_of(@step, @label, grid.axis.variable)
  claim identical(result.grid, grid)
  claim every world: Int {
    if grid.is_world(space, world) {
      result.label(world) == @label.value(grid.assignment(space, world))
    }
  }

  proof values_along_rows(grid, space, @label, @step)
  pace: Pace = match @step {
    :constant(0) => :level
    :constant(1) => :unit
    else => :strided(at_row_starts(@step, grid, space))
  }

  Steps { grid, firsts: at_row_starts(@label, grid, space), pace, limit: @limit }
}

fn at_row_starts(term: Term, grid: Grid, space: Space) -> List<u32> {
  claim result.size == grid.row_count
    and every row in 0..result.size { result[row] == term.value(grid.assignment_at(space, row, 0)) }

  var values = List.filled(grid.row_count, u32(0))
  values.parallel_chunks(
    batch_size,
    (start, edit part) => fill_rows(edit part, start, term, grid, space),
  )
  values
}

fn fill_rows(edit values: [u32], start: Size, term: Term, grid: Grid, space: Space) {
  claim every row in start..start + values.size {
    values[row - start] == term.value(grid.assignment_at(space, row, 0))
  }

  var batch = grid.row_starts(space, List.filled_by(values.size, at => u32(start + at)))
  for at, value in term.safe_values(edit batch) { values[at] = u32(value) }
}

pub fn Steps.can_slide(self) -> Bool { @pace is :level | :unit }

pub spec fn Steps.first(self, row: Int) -> Int {
  if 0 <= row < @firsts.size { Int(@firsts[row]) } else { 0 }
}

pub spec fn Steps.step(self, row: Int) -> Int {
  match @pace {
    :level => 0
    :unit => 1
    :strided(strides) => if 0 <= row < strides.size { Int(strides[row]) } else { 0 }
  }
}

pub spec fn Steps.label(self, world: Int) -> Int {
  opaque
  row = @grid.row_at(world / 32)
  @first(row) + @step(row) * @grid.column_of(world)
}

pub inline fn Steps.step_in(self, row: Int) -> u32 {
  claim result == @step(row)

  match @pace {
    :level => 0
    :unit => 1
    :strided(strides) => strides[row]
  }
}

pub fn Steps.label_of(self, world: Int) -> u32 {
  claim result == @label(world)

  row = @grid.row_of(u32(world / word_bits))
  @firsts[row] + @step_in(row) * u32(world - @grid.start_of(row))
}

// Returns the survivors that have this label.
pub fn Steps.members(self, label: u32, survivors: WorldSet) -> WorldSet {
  claim result.is_stored_within(survivors) and result.is_subset_of(survivors)

  var places = List<u32>(), words = List<u32>(), at: Size = 0
  for row, first in @firsts {
    invariant are_cut_from(places, words, survivors)

    (step, distance) = (Int(@step_in(row)), Int(label) - first)
    if not (0 <= distance <= step * (@grid.axis.width - 1)) { continue }
    if step > 0 and distance % step != 0 { continue }

    start = @grid.start_of(row) + if step == 0 { 0 } else { distance / step }
    end = if step == 0 { @grid.start_of(row + 1) } else { start + 1 }
    mask = if step == 0 { u32.max_value() } else { u32(1) << (start % word_bits) }
    at = seek(survivors.places, at, start / word_bits)
    while at < survivors.places.size and word_bits * Int(survivors.places[at]) < end {
      places.push(survivors.places[at])
      words.push(survivors.words[at] & mask)
      at += 1
    }
  }

  WorldSet.new(places, words)
}

spec fn are_cut_from(places: [u32], words: [u32], survivors: WorldSet) -> Bool {
  places.size == words.size and every own in 0..places.size {
    any at in 0..survivors.words.size {
      places[own] == survivors.places[at] and every bit in 0..32 {
        if has_bit(words[own], bit) { has_bit(survivors.words[at], bit) }
      }
    }
  }
}
