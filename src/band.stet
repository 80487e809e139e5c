// Some neighboring rows of a grid, whose givens are solved together.
import ./batch { Batch }
import ./grid { Grid }
import ./space { Space }
import ./term { Term }
import ./world_set { WorldSet, is_in_word, word_bits }

pub type Band {
  pub readonly grid: Grid,
  pub readonly space: read Space,
  pub readonly first_row: Size,
  pub readonly end_row: Size,
  starts: Batch,
}
  claim @starts.size() == @end_row - @first_row
  claim every at in 0..@starts.size() {
    @starts.assignment(at) == @grid.assignment_at(@space, @first_row + at, 0)
  }
  claim every method { @has_rows_of(old self) }

pub spec fn Band.has_rows_of(self, other: Band) -> Bool {
  identical(@grid, other.grid)
    and identical(@space, other.space)
    and @first_row == other.first_row
    and @end_row == other.end_row
}

pub fn Band.new(grid: Grid, space: Space, first_row: Size, end_row: Size) -> Band {
  claim identical(result.grid, grid) and identical(result.space, space)
  claim result.first_row == first_row and result.end_row == end_row

  rows = List.filled_by(end_row - first_row, at => u32(first_row + at))
  Band { grid, space, first_row, end_row, starts: grid.row_starts(space, rows) }
}

// Returns the value at the start of each row, of a term that can't fail.
pub fn Band.firsts(edit self, term: Term) -> List<Int> {
  claim result.size == @end_row - @first_row
  claim every at in 0..result.size {
    result[at] == term.value(@grid.assignment_at(@space, @first_row + at, 0))
  }

  term.safe_values(edit @starts)
}

// Returns the worlds, without those whose last card has already been dealt.
pub fn Band.undealt(edit self, take worlds: WorldSet) -> WorldSet {
  claim result.lines_up_with(worlds)
  claim every world: Int {
    result.contains(world)
      == (worlds.contains(world) and not is_dealt(world, @grid, @space, @grid.axis.variable))
  }

  (grid, first_row) = (@grid, @first_row)
  if grid.axis.first_dealt() >= grid.axis.variable { return worlds }

  var words = copy worlds.words
  for variable in grid.axis.first_dealt()..grid.axis.variable {
    invariant every at in 0..words.size {
      is_undealt(words[at], worlds.words[at], worlds.places[at], grid, @space, variable)
    }

    cards = @firsts(:variable(variable))
    for at, place in worlds.places.value {
      invariant words.size == worlds.words.size and every other in 0..words.size {
        is_undealt(
          words[other],
          worlds.words[other],
          worlds.places[other],
          grid,
          @space,
          variable + Int(other < at),
        )
      }

      bit = cards[Int(grid.row_of(place)) - first_row] - grid.axis.low - grid.offset_of(place)
      prove bit
        == @space.dealt_column(grid.axis, variable, grid.row_at(place)) - grid.column_of(32 * place)
      spec before = words[at]
      words[at] = without_bit(words[at], bit)
      proof card_is_cleared(words[at], before, worlds.words[at], place, grid, @space, variable)
    }
  }

  worlds.with_words(words)
}

inline fn without_bit(word: u32, bit: Int) -> u32 {
  claim every other in 0..32 {
    has_bit(result, other) == (has_bit(word, other) and other != bit)
  }

  if 0 <= bit < word_bits { word & ~(u32(1) << bit) } else { word }
}

spec fn is_dealt(world: Int, grid: Grid, space: Space, end: Int) -> Bool {
  space.is_dealt(grid.axis, grid.row_at(world / 32), grid.column_of(world), end)
}

// Whether `kept` is the word without the cards that the variables before `end` have taken.
spec fn is_undealt(kept: u32, word: u32, place: u32, grid: Grid, space: Space, end: Int) -> Bool {
  opaque
  every world in 32 * place..32 * place + 32 {
    is_in_word(world, place, kept)
      == (is_in_word(world, place, word) and not is_dealt(world, grid, space, end))
  }
}

proof fn card_is_cleared(
  kept: u32,
  before: u32,
  word: u32,
  place: u32,
  grid: Grid,
  space: Space,
  variable: Int,
) {
  spec bit =
    space.dealt_column(grid.axis, variable, grid.row_at(place)) - grid.column_of(32 * place)

  require variable >= grid.axis.first_sharing(),
    is_undealt(before, word, place, grid, space, variable)
  require every other in 0..32 {
    has_bit(kept, other) == (has_bit(before, other) and other != bit)
  }

  claim is_undealt(kept, word, place, grid, space, variable + 1)
}

// Returns the codes of some possible worlds in these rows.
pub fn Band.codes_of(edit self, worlds: [Int]) -> List<u32> {
  proved require every world in worlds { world >= 0 }
  claim result.size == worlds.size
    and every at in 0..worlds.size { result[at] == @grid.code_for(@space, worlds[at]) }

  // A code's last digit skips the cards that have been dealt.
  (grid, first_row) = (@grid, @first_row)
  var codes = worlds.map(
    world => u32(Int(grid.row_of(u32(world / word_bits))) * grid.axis.radix + grid.column(world))
  )
  for variable in grid.axis.first_dealt()..grid.axis.variable {
    cards = @firsts(:variable(variable))
    for at, world in worlds {
      invariant every other in 0..worlds.size {
        codes[other] == code_so_far(worlds[other], grid, @space, variable + Int(other < at))
      }

      dealt = cards[Int(grid.row_of(u32(world / word_bits))) - first_row] - grid.axis.low
      prove dealt == @space.dealt_column(grid.axis, variable, grid.row_at(world / 32))
      codes[at] -= u32(dealt < grid.column(world))
    }
  }

  codes
}

spec fn code_so_far(world: Int, grid: Grid, space: Space, end: Int) -> Int {
  row = grid.row_at(world / 32)
  row * grid.axis.radix + space.left_before(grid.axis, row, grid.column_of(world), end)
}
