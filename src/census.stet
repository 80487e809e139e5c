// Finds the worlds that meet the givens, on all cores.
//
// Nobody can tell how many there are without looking. So they're found a wave at a time, and the
// run is refused as soon as there are too many.
import parallel
import ./algebra
import ./band { Band }
import ./batch { Batch, batch_size }
import ./estimate
import ./grid { Grid, code_has_world, rows_are_in_order, world_has_code, worlds_rise_with_codes }
import ./linear { Linear }
import ./memory { Amount, Budget }
import ./puzzle { Formula }
import ./space { Assignment, Space, assignment_has_cards }
import ./stretch { Stretch }
import ./term { Term }
import ./world_set { WorldSet, is_rising, word_bits }
import ./worlds { Layout }

part proofs/census

// A wave has this many parts, or more if they're small. A core takes one at a time.
const parts_per_wave = 64

// A part lists at most this many codes, or else covers at most this many words of a grid.
const max_part_codes = 1 << 17
const max_part_words = 1 << 16

// Rows are only quicker and smaller than a list of codes if they're at least this full.
const min_worlds_per_word = 4
const min_worlds_per_row = 2

// Each condition that's solved makes the rule a level deeper, so any more than this are tried.
const max_solved_conditions = 10_000

// The two layouts of src/worlds.stet. Packed worlds are found as their codes in order, and those in
// rows as their numbers in a grid.
type Form = packed | in_rows
pub type Found = packed(List<u32>) | in_rows(Grid, WorldSet)

pub spec fn meets_all(givens: [Formula], assignment: Assignment) -> Bool {
  every given in givens { given.term.value(assignment) == 1 }
}

// Whether the author's setup allows the values that a code stands for.
pub spec fn is_allowed(code: Int, space: Space, givens: [Formula]) -> Bool {
  0 <= code < space.code_count
    and space.can_supply(code)
    and meets_all(givens, space.assignment(code))
}

// The same, for a number in a grid.
pub spec fn is_possible(world: Int, grid: Grid, space: Space, givens: [Formula]) -> Bool {
  opaque
  grid.is_world(space, world) and meets_all(givens, grid.assignment(space, world))
}

pub spec fn Found.is_right(self, space: Space, givens: [Formula]) -> Bool {
  match self {
    :packed(codes) => is_rising(codes)
      and every code: u32 { codes.has(code) == is_allowed(code, space, givens) }
    :in_rows(grid, all) => grid.is_for(space) and every world: Int {
      all.contains(world) == is_possible(world, grid, space, givens)
    }
  }
}

// The worlds are only in rows if there are at least `min_for_rows` of them, and never if that's
// none.
pub fn possible(space: Space, givens: [Formula], min_for_rows: Int?, budget: Budget) -> Found {
  claim if succeeds { result.is_right(space, givens) }

  can_fail = givens.any(given => algebra.can_fail(given.term, space))
  if not can_fail and Grid.of(space) is some(grid) {
    Survey.new(space, grid, givens).possible(min_for_rows, budget)
  } else {
    :packed(try_every_code(space, givens, budget))
  }
}

fn try_every_code(space: Space, givens: [Formula], budget: Budget) -> List<u32> {
  claim if succeeds {
    are_allowed_codes(result, 0, space.code_count, space, givens)
  }

  var found = List<u32>(), first: Size = 0
  while first < space.code_count {
    end = min(first + parts_per_wave * max_part_codes, space.code_count)
    add_wave(edit found, first, end, space, givens)
    budget.need(estimate.worlds(found.size))
    first = end
  }

  found
}

fn add_wave(edit found: List<u32>, first: Size, end: Size, space: Space, givens: [Formula]) {
  require first < end
  proved require are_allowed_codes(found, 0, first, space, givens)
  claim if succeeds { are_allowed_codes(found, 0, end, space, givens) }

  bounds = bounds_of(first, end, (end - first).ceil_div(parts_per_wave).round_up(batch_size))
  parts = parallel.filled_by(
    bounds.size - 1,
    part => try_codes(bounds[part], bounds[part + 1], space, givens),
  )
  prove every part in 0..parts.size {
    are_allowed_codes(parts[part], bounds[part], bounds[part + 1], space, givens)
  }

  spec all_parts = parts
  for number, part in take parts {
    proof allowed_codes_join(
      found,
      all_parts[number],
      0,
      bounds[number],
      bounds[number + 1],
      space,
      givens,
    )
    found.append(part)
  }
}

// Splits first..end into parts of this size. Returns where each starts, and then where the last
// ends.
fn bounds_of(first: Size, end: Size, size: Size) -> List<Size> {
  require first <= end, size > 0
  claim result.size > 0 and result[0] == first and result[result.size - 1] == end
  claim every at in 1..result.size { result[at - 1] < result[at] <= end }

  var bounds: List<Size> = [first], last = first
  while last < end {
    last = min(last + size, end)
    bounds.push(last)
  }

  bounds
}

fn try_codes(first: Size, end: Size, space: Space, givens: [Formula]) -> List<u32> {
  require first <= end
  claim if succeeds { are_allowed_codes(result, first, end, space, givens) }

  var found = List<u32>(), start = first
  while start < end {
    invariant first <= start <= end and are_allowed_codes(found, first, start, space, givens)

    next = min(start + batch_size, end)
    batch = try_batch(start, next, space, givens)
    found.extend(batch)
    start = next
  }

  found
}

// Each given is only tried on the worlds that met those before it.
fn try_batch(start: Size, end: Size, space: Space, givens: [Formula]) -> List<u32> {
  claim if succeeds { are_allowed_codes(result, start, end, space, givens) }

  var candidates = space.codes_in(start, end)
  for given in givens { candidates = meeting(given, candidates, space) }

  candidates
}

fn meeting(given: Formula, codes: [u32], space: Space) -> List<u32> {
  proved require is_rising(codes)
  claim if succeeds {
    is_rising(result) and every code: u32 {
      result.has(code) == (codes.has(code) and given.term.value(space.assignment(code)) == 1)
    }
  }

  truths = given.values(Batch.new(space, copy codes))
  var kept = List.filled(codes.size, u32(0)), count = 0
  for at, truth in truths {
    invariant every code: u32 {
      kept[..count].has(code)
        == (codes[..at].has(code) and given.term.value(space.assignment(code)) == 1)
    }

    spec before = kept[..count]
    prove every code in before { code < codes[at] } by { prove before.has(code) }
    kept[count] = codes[at]
    count += Int(truth == 1)
  }

  kept.truncate(count)
  kept
}

// Givens that can't fail may be applied in any order. So `rule` has all that can be solved, and the
// others are only tried on the worlds that follow it.
type Survey {
  space: read Space,
  givens: [Formula],
  grid: Grid,
  rule: Linear,
  others: List<Formula>,
}
  claim @grid.is_for(@space) and @rule.has_slopes_along(@grid.axis.variable)
  claim every assignment: Assignment {
    if @space.has_cards(assignment) {
      meets_all(@givens, assignment) == (@rule.holds(assignment) and meets_all(@others, assignment))
    }
  }

fn Survey.new(space: Space, grid: Grid, givens: [Formula]) -> Survey {
  proved require grid.is_for(space)
  claim identical(result.space, space) and identical(result.givens, givens)

  conditions = split_at_and(givens)
  var rule: Linear? = none, others = List<Formula>()
  for done, condition in conditions {
    invariant every assignment: Assignment {
      if space.has_cards(assignment) {
        meets_all(conditions[..done], assignment)
          == (follows(rule, assignment) and meets_all(others, assignment))
      }
    }

    if done < max_solved_conditions
        and Linear.of(condition.term, true, space, grid.axis.variable) is some(solvable) {
      rule = if take rule is some(earlier) { Linear.both(earlier, solvable) } else { solvable }
    } else {
      others.push(condition)
    }
  }

  Survey { space, givens, grid, rule: rule else Linear.always(), others }
}

fn split_at_and(givens: [Formula]) -> List<Formula> {
  claim every assignment: Assignment {
    meets_all(result, assignment) == meets_all(givens, assignment)
  }

  var conditions = List<Formula>()
  for given in givens { add_conjuncts(edit conditions, given, given.term) }

  conditions
}

fn add_conjuncts(edit conditions: List<Formula>, given: Formula, term: Term) {
  claim every assignment: Assignment {
    meets_all(conditions, assignment)
      == (meets_all(old conditions, assignment) and term.value(assignment) == 1)
  }

  if term is :both(left, right) {
    add_conjuncts(edit conditions, given, left)
    add_conjuncts(edit conditions, given, right)
  } else {
    // It can't fail, so it needs no copy of the whole line's text.
    conditions.push(Formula { term, kind: :condition, text: "", line: given.line })
  }
}

// The possible worlds in one window of the grid. They're in `codes` if it's packed, and in `worlds`
// if it's in rows.
type Piece {
  form: Form,
  count: Size,
  word_count: Size,
  codes: List<u32> = [],
  worlds: WorldSet = WorldSet.full(0),
}

// A piece with no worlds is the same in either form.
fn Piece.suits(self, form: Form) -> Bool { @count == 0 or @form == form }

fn Survey.possible(self, min_for_rows: Int?, budget: Budget) -> Found {
  claim if succeeds { result.is_right(@space, @givens) }

  // Unless the form of the whole is settled from the start, each piece guesses it from its own
  // worlds, and is made again if it's wrong.
  settled: Form? = if min_for_rows is none { :packed } else { none }
  most_words = if settled == :packed { max_part_codes / word_bits } else { max_part_words }
  window_words = min(batch_size << @grid.shift, most_words)
  bounds = bounds_of(0, @grid.place_count(), window_words)
  guesses = @pieces(bounds, settled, parts_per_wave * most_words / window_words, budget)

  form = @best_form(guesses, min_for_rows)
  if form is :packed {
    budget.need(estimate.worlds(guesses.sum(piece => piece.count)))
  }

  remade = @remake_each(guesses, bounds, form)
  pieces = with_replacements(guesses, remade)
  prove @are_pieces(pieces, bounds, form)
  match form {
    :packed => @joined_packed(pieces, bounds)
    :in_rows => @joined_in_rows(pieces, bounds)
  }
}

fn Survey.pieces(
  self,
  bounds: [Size],
  settled: Form?,
  wave_size: Int,
  budget: Budget,
) -> List<Piece> {
  require bounds.size > 0, wave_size > 0
  claim if succeeds { @fill_windows(result, bounds) }

  var pieces = List<Piece>(), usage = Usage {}
  while pieces.size < bounds.size - 1 {
    wave = @wave(bounds[pieces.size..min(pieces.size + wave_size + 1, bounds.size)], settled)
    usage.add(wave, settled)
    budget.need(usage.bytes(@grid.row_count, bounds.size - 1))
    pieces.append(wave)
  }

  pieces
}

// What the pieces so far are charged for. `stored` counts their worlds if they're packed, and their
// words if they're in rows.
type Usage { stored: Int = 0, pieces_with_worlds: Int = 0 }

fn Usage.add(edit self, pieces: [Piece], settled: Form?) {
  for piece in pieces {
    // Until the form is settled, assume the cheaper one.
    @stored += if settled == :packed { piece.count } else { min(piece.count, piece.word_count) }
    if piece.count > 0 { @pieces_with_worlds += 1 }
  }
}

// Returns the price of the worlds, or of the pieces themselves if that's more. The counts are those
// of the whole grid.
fn Usage.bytes(self, row_count: Size, piece_count: Size) -> Amount {
  // A long row has many pieces, even if only one of them has a world.
  used_rows = min(@pieces_with_worlds, row_count)
  max(estimate.worlds(@stored), estimate.pieces(used_rows * (piece_count / row_count)))
}

fn Survey.wave(self, bounds: [Size], settled: Form?) -> List<Piece> {
  require bounds.size > 0
  claim if succeeds { @fill_windows(result, bounds) }

  pieces = parallel.filled_by(bounds.size - 1, at => @piece(bounds[at], bounds[at + 1], settled))
  prove every at in 0..pieces.size { @is_piece(pieces[at], bounds[at], bounds[at + 1]) }
  pieces
}

fn Survey.best_form(self, pieces: [Piece], min_for_rows: Int?) -> Form {
  least = min_for_rows else return :packed
  count = pieces.sum(piece => piece.count)
  if count < max(least, min_worlds_per_row * @grid.row_count) { return :packed }
  form_by_density(count, pieces.sum(piece => piece.word_count))
}

fn form_by_density(count: Int, word_count: Int) -> Form {
  if count >= min_worlds_per_word * word_count { :in_rows } else { :packed }
}

fn Survey.remake_each(self, pieces: [Piece], bounds: [Size], form: Form) -> List<Piece?> {
  require bounds.size == pieces.size + 1
  claim if succeeds {
    result.size == pieces.size and every at in 0..pieces.size {
      @is_remade(result[at], pieces[at], bounds[at], bounds[at + 1], form)
    }
  }

  parallel.filled_by(pieces.size, at => @remade(pieces[at], bounds[at], bounds[at + 1], form))
}

// Returns the piece in the other form, if it has the wrong one.
fn Survey.remade(self, piece: Piece, first: Size, end: Size, form: Form) -> Piece? {
  claim if succeeds { @is_remade(result, piece, first, end, form) }

  if piece.suits(form) { none } else { @piece(first, end, form) }
}

fn with_replacements(take pieces: List<Piece>, take others: List<Piece?>) -> List<Piece> {
  require others.size == pieces.size
  claim result.size == pieces.size
    and every at in 0..pieces.size { identical(result[at], others[at] else pieces[at]) }

  for at, other in take others {
    if take other is some(piece) { pieces[at] = piece }
  }

  pieces
}

fn Survey.joined_packed(self, pieces: [Piece], _bounds: [Size]) -> Found {
  proved require @are_pieces(pieces, _bounds, :packed)
  claim result.is_right(@space, @givens)

  lists = pieces.map(piece => piece.codes[..])
  proof {
    codes_join(self, lists, _bounds, lists.size)
    grid_has_all_codes(self, concatenated(lists, lists.size))
  }

  :packed(joined(lists))
}

fn Survey.joined_in_rows(self, pieces: [Piece], _bounds: [Size]) -> Found {
  proved require @are_pieces(pieces, _bounds, :in_rows)
  claim result.is_right(@space, @givens)

  (places, words) =
    (pieces.map(piece => piece.worlds.places[..]), pieces.map(piece => piece.worlds.words[..]))
  proof rows_join(self, pieces, places, words, _bounds, pieces.size)
  prove every world: Int {
    @is_in_window(world, 0, _bounds[pieces.size]) == is_possible(world, @grid, @space, @givens)
  } by {
    if world >= 0 { rows_are_in_order(@grid, world / 32, @grid.row_count) }
  }

  :in_rows(@grid, WorldSet.new(joined(places), joined(words)))
}

fn joined(lists: [[u32]]) -> List<u32> {
  claim result == concatenated(lists, lists.size)

  var bounds: List<Int> = [0]
  for at, list in lists {
    invariant bounds.size == at + 1
      and every done in 0..=at { bounds[done] == concatenated(lists, done).size }

    bounds.push(bounds[at] + list.size)
  }

  var all = List.filled(bounds[lists.size], u32(0))
  parallel.parts(edit all, bounds, (at, edit part) => {
    invariant concatenated(lists, at).is_prefix_of(all)

    part.copy_from(lists[at])
  })

  all
}

// Finds the possible worlds in the words whose places are first..end.
fn Survey.piece(self, first: Size, end: Size, settled: Form?) -> Piece {
  require first < end
  claim if succeeds { @is_piece(result, first, end) }
  claim if succeeds and settled is some(form) { result.suits(form) }

  var band = Band.new(@grid, @space, @grid.row_of(u32(first)), Int(@grid.row_of(u32(end - 1))) + 1)
  worlds = @window(edit band, first, end)
  (count, word_count) = (worlds.count(), worlds.words.size)
  form = settled else form_by_density(count, word_count)
  if count == 0 { return Piece { form, count, word_count } }
  if form is :in_rows { return Piece { form, count, word_count, worlds } }

  members = worlds.list()
  codes = band.codes_of(members)
  proof worlds_give_codes(self, members, codes, first, end)
  Piece { form, count, word_count, codes }
}

fn Survey.window(self, edit band: Band, first: Size, end: Size) -> WorldSet {
  require first < end <= @grid.place_count()
  proved require identical(band.grid, @grid) and identical(band.space, @space)
  proved require band.first_row == @grid.row_at(first) and band.end_row == @grid.row_at(end - 1) + 1
  claim band.has_rows_of(old band)
  claim if succeeds {
    every world: Int { result.contains(world) == @is_in_window(world, first, end) }
  }

  solved = stretch.to_set(@rule.solve(edit band), Stretch {
    start: word_bits * first,
    end: word_bits * end,
  })

  var worlds = band.undealt(solved)
  proof window_is_in_band(self, first, end)
  for done, given in @others {
    invariant every world: Int {
      worlds.contains(world) == (32 * first <= world < 32 * end and @passes(world, done))
    }

    worlds = Layout.in_rows(@grid).try_each(@space, given, worlds, :stored).compacted()
  }

  worlds
}
