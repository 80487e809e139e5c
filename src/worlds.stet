// Numbers the possible worlds in the order of their codes, and evaluates formulas in them on all
// cores.
import parallel
import ./algebra
import ./batch { Batch, batch_size }
import ./census { is_allowed }
import ./grid { Grid, code_has_world, world_has_code }
import ./memory { Budget }
import ./puzzle { Formula }
import ./space { Assignment, Space, assignment_has_cards, assignment_shows_code }
import ./term { Term }
import ./world_set { Batching, WorldSet, chunk_words, is_rising }

pub type Worlds {
  pub readonly space: Space,
  pub readonly layout: Layout,
  pub readonly all: Frozen<WorldSet>,
}
  claim @layout.numbers(@all, @space)

// Packed worlds are numbered from 0 with no gaps, and each has its code in the list.
pub type Layout = packed(codes: Frozen<List<u32>>) | in_rows(Grid)

// Whether each of the worlds stands for a code of its own.
pub spec fn Layout.numbers(self, all: WorldSet, space: Space) -> Bool {
  opaque
  match self {
    :packed(codes) => is_rising(codes)
      and (every code in codes { code < space.code_count })
      and every world: Int { all.contains(world) == (0 <= world < codes.size) }
    :in_rows(grid) => grid.is_for(space) and every world: Int {
      if all.contains(world) { grid.is_world(space, world) }
    }
  }
}

// Whether someone who sees these terms can't tell the worlds apart.
pub spec fn Worlds.look_same(self, terms: [Term], one: Int, other: Int) -> Bool {
  opaque
  algebra.look_same(terms, @assignment(one), @assignment(other))
}

pub spec fn Worlds.code(self, world: Int) -> Int {
  match @layout {
    :packed(codes) => if 0 <= world < codes.size { Int(codes[world]) } else { 0 }
    :in_rows(grid) => grid.code_for(@space, world)
  }
}

// The values in a world.
pub spec fn Layout.assignment(self, space: Space, world: Int) -> Assignment {
  opaque
  match self {
    :packed(codes) => space.assignment(if 0 <= world < codes.size { Int(codes[world]) } else { 0 })
    :in_rows(grid) => grid.assignment(space, world)
  }
}

pub spec fn Worlds.assignment(self, world: Int) -> Assignment { @layout.assignment(@space, world) }

pub proof fn world_is_its_code(worlds: Worlds, world: Int) {
  require worlds.all.contains(world)
  claim 0 <= worlds.code(world) < worlds.space.code_count
    and worlds.assignment(world) == worlds.space.assignment(worlds.code(world))
  claim worlds.space.has_cards(worlds.assignment(world))

  if worlds.layout is :in_rows(grid) { world_has_code(grid, worlds.space, world) }
  assignment_has_cards(worlds.space, worlds.code(world))
}

// No way that the values can fall is counted twice.
pub proof fn worlds_differ(worlds: Worlds, one: Int, other: Int) {
  require worlds.all.contains(one), worlds.all.contains(other), one != other
  claim worlds.assignment(one) != worlds.assignment(other)

  if worlds.layout is :in_rows(grid) { world_has_code(grid, worlds.space, one) }

  if worlds.assignment(one) == worlds.assignment(other) {
    assignment_shows_code(worlds.space, worlds.code(one), worlds.code(other))
  }
}

// Whether there's a world for each code that the setup allows, and no other.
pub spec fn Worlds.are_those_allowed_by(self, givens: [Formula]) -> Bool {
  opaque
  (every world: Int {
    if @all.contains(world) { is_allowed(@code(world), @space, givens) }
  })
    and every code: u32 {
      if is_allowed(code, @space, givens) {
        any world: Int { @all.contains(world) and @code(world) == code }
      }
    }
}

// A world is possible if it meets every given. The worlds may only be laid out in rows if there are
// at least `min_for_rows` of them, and never if that's none.
pub fn Worlds.new(
  space: Space,
  givens: [Formula],
  min_for_rows: Int? = none,
  budget: Budget = Budget.new(),
) -> Worlds {
  claim if succeeds {
    identical(result.space, space) and result.are_those_allowed_by(givens)
  }

  match take census.possible(space, givens, min_for_rows, budget) {
    :in_rows(grid, all) => {
      worlds = Worlds { space, layout: :in_rows(grid), all: Frozen.of(all) }
      proof rows_are_allowed(worlds, grid, givens)
      worlds
    }
    :packed(codes) => {
      Worlds { space, all: Frozen.of(WorldSet.full(codes.size)), layout: :packed(Frozen.of(codes)) }
    }
  }
}

proof fn rows_are_allowed(worlds: Worlds, grid: Grid, givens: [Formula]) {
  spec space = worlds.space

  require identical(worlds.layout, :in_rows(grid)), grid.is_for(space)
  require every world: Int {
    worlds.all.contains(world) == census.is_possible(world, grid, space, givens)
  }

  claim worlds.are_those_allowed_by(givens)

  prove every world: Int {
    if worlds.all.contains(world) { is_allowed(worlds.code(world), space, givens) }
  } by {
    world_has_code(grid, space, world)
  }

  prove every code: u32 {
    if is_allowed(code, space, givens) {
      worlds.all.contains(grid.world_for(space, code))
        and worlds.code(grid.world_for(space, code)) == code
    }
  } by {
    code_has_world(grid, space, code)
  }
}

pub fn Worlds.value_in(self, world: Int, formula: Formula) -> Int {
  claim if succeeds and world >= 0 { result == formula.term.value(@assignment(world)) }

  formula.values(@layout.batch(@space, [world]))[0]
}

pub fn Worlds.codes(self) -> Frozen<List<u32>> {
  :packed(codes) = @layout else panic("only packed worlds have a list of codes")
  codes
}

// Returns the formula's value in every packed world.
pub fn Worlds.values(self, formula: Formula) -> List<Int> {
  claim if succeeds { @has_values(result, formula.term) }

  // A mistake is looked for first, since a proof can only follow a parallel pass that doesn't fail.
  var values = List.filled(@codes().size, 0)
  if algebra.can_fail(formula.term, @space) {
    _ = parallel.filled_by(values.size.ceil_div(batch_size), number => {
      start = number * batch_size
      formula.values(@packed_batch(start, min(batch_size, values.size - start))).size
    })
  }

  values.parallel_chunks(
    batch_size,
    (start, edit part) => @fill_values(edit part, start, formula.term),
  )
  values
}

pub spec fn Worlds.has_values(self, values: [Int], term: Term) -> Bool {
  @layout is :packed(codes)
    and values.size == codes.size
    and every world in 0..values.size { @is_value(values[world], term, world) }
}

pub spec fn Worlds.is_value(self, value: Int, term: Term, world: Int) -> Bool {
  opaque
  value == term.value(@assignment(world))
}

fn Worlds.fill_values(self, edit values: [Int], start: Size, term: Term) {
  claim every world in start..start + values.size { @is_value(values[world - start], term, world) }

  var batch = @packed_batch(start, values.size)
  values.copy_from(term.safe_values(edit batch))
}

// The same, for a term whose range fits in a u32.
pub fn Worlds.small_values(self, term: Term) -> List<u32> {
  claim @has_values(result, term)

  var values = List.filled(@codes().size, u32(0))
  values.parallel_chunks(
    batch_size,
    (start, edit part) => @fill_small_values(edit part, start, term),
  )
  values
}

fn Worlds.fill_small_values(self, edit values: [u32], start: Size, term: Term) {
  claim every world in start..start + values.size { @is_value(values[world - start], term, world) }

  var batch = @packed_batch(start, values.size)
  for at, value in term.safe_values(edit batch) { values[at] = u32(value) }
}

fn Worlds.packed_batch(self, start: Size, count: Size) -> Batch {
  claim result.size() == count
    and every at in 0..count { result.assignment(at) == @assignment(start + at) }

  :packed(codes) = @layout else panic("only packed worlds have a list of codes")
  Batch.new(@space, copy codes[start..start + count])
}

// Returns the worlds of `among` that meet the condition. It can't fail in any other.
pub fn Worlds.meeting(self, condition: Formula, among: WorldSet) -> WorldSet {
  claim if succeeds {
    result.lines_up_with(among) and every world: Int {
      result.contains(world)
        == (among.contains(world) and condition.term.value(@assignment(world)) == 1)
    }
  }

  // A row is judged by its start, which needn't be one of these worlds.
  if @layout is :in_rows(grid)
      and algebra.ignores(condition.term, grid.axis.variable)
      and not algebra.can_fail(condition.term, @space) {
    var words = List.filled(among.words.size, u32(0))
    words.parallel_chunks(
      chunk_words,
      (start, edit kept) => keep_rows(grid, @space, condition.term, among, start, edit kept),
    )
    prove every at in 0..words.size {
      is_kept_by_row(words[at], grid, @space, condition.term, among, at)
    }

    prove every world: Int {
      condition.term.value(@assignment(world))
        == condition.term.value(grid.assignment_at(@space, grid.row_at(world / 32), 0))
    }

    return among.with_words(words)
  }

  // The batches decide which of two mistakes is found first, so keep them apart from how the set is
  // stored.
  batching: Batching = if algebra.can_fail(condition.term, @space) { :numbered } else { :stored }
  @layout.try_each(@space, condition, among, batching)
}

// Keeps each word from position `start` on whose row starts with a world that meets the condition.
fn keep_rows(
  grid: Grid,
  space: Space,
  condition: Term,
  among: WorldSet,
  start: Size,
  edit kept: [u32],
) {
  claim every at in start..start + kept.size {
    is_kept_by_row(kept[at - start], grid, space, condition, among, at)
  }

  (places, words) = (among.places[start..start + kept.size], among.words[start..start + kept.size])
  var batch = grid.row_starts(space, places.map(place => grid.row_of(place)))
  for at, truth in condition.safe_values(edit batch) {
    kept[at] = if truth == 1 { words[at] } else { 0 }
  }
}

spec fn is_kept_by_row(
  kept: u32,
  grid: Grid,
  space: Space,
  condition: Term,
  among: WorldSet,
  at: Int,
) -> Bool {
  opaque
  0 <= at < among.words.size
    and kept
      == if condition.value(grid.assignment_at(space, grid.row_at(among.places[at]), 0)) == 1 {
        among.words[at]
      } else {
        0
      }
}

// Returns the worlds of `among` that meet the condition, by evaluating it in each.
pub fn Layout.try_each(
  self,
  space: Space,
  condition: Formula,
  among: WorldSet,
  batching: Batching,
) -> WorldSet {
  claim if succeeds {
    result.lines_up_with(among) and every world: Int {
      result.contains(world)
        == (among.contains(world) and condition.term.value(@assignment(space, world)) == 1)
    }
  }

  bounds = among.batch_bounds(batching)
  batches = parallel.filled_by(bounds.size - 1, number => {
    @try_batch(space, condition, among, bounds[number], bounds[number + 1])
  })

  var words = List<u32>()
  words.reserve_exact(among.words.size)
  for number, batch in batches {
    invariant words.size == bounds[number]
    invariant every at in 0..words.size { @is_kept(words[at], space, condition.term, among, at) }

    words.extend(batch)
  }

  among.with_words(words)
}

fn Layout.try_batch(
  self,
  space: Space,
  condition: Formula,
  among: WorldSet,
  start: Size,
  end: Size,
) -> List<u32> {
  claim if succeeds {
    result.size == end - start and every at in start..end {
      @is_kept(result[at - start], space, condition.term, among, at)
    }
  }

  kept =
    among.words_after(start, end, condition.values(@batch(space, among.worlds_between(start, end))))

  kept
}

// Whether `kept` has just those of a word's worlds that meet the condition.
spec fn Layout.is_kept(
  self,
  kept: u32,
  space: Space,
  condition: Term,
  among: WorldSet,
  at: Int,
) -> Bool {
  opaque
  0 <= at < among.words.size and every bit in 0..32 {
    has_bit(kept, bit)
      == (has_bit(among.words[at], bit)
        and condition.value(@assignment(space, 32 * among.places[at] + bit)) == 1)
  }
}

fn Layout.batch(self, space: Space, members: [Int]) -> Batch {
  claim result.size() == members.size
  claim every at in 0..members.size {
    if members[at] >= 0 { result.assignment(at) == @assignment(space, members[at]) }
  }

  match self {
    :packed(codes) => Batch.new(space, members.map(world => codes[world]))
    :in_rows(grid) => grid.batch(space, members)
  }
}
