// Finds the worlds that meet the givens, on all cores.
import parallel
import ./algebra
import ./batch { Batch, batch_size }
import ./grid { Band, Grid }
import ./linear { Linear, Stretch }
import ./puzzle { Formula }
import ./space { Space }
import ./term { Term }
import ./world_set { WorldSet, word_bits }
import ./worlds { Layout }

// A core takes a batch of rows at a time, or this many of their words if that's less.
const max_window_words = 1 << 16

// Rows are only quicker and smaller than a list of codes if they're at least this full.
const min_worlds_per_word = 4
const min_worlds_per_row = 2

// Some worlds, as their codes in order, or as their numbers in a grid.
pub type Found = codes(List<u32>) | bits(Grid, WorldSet)

// The result is only `bits` if there are at least `min_for_bits` worlds.
pub fn possible(space: Space, givens: [Formula], min_for_bits: Int?) -> Found {
  can_fail = givens.any(given => algebra.can_fail(given.term, space))
  if not can_fail and Grid.of(space) is some(grid) {
    Survey.new(space, grid, givens).possible(min_for_bits)
  } else {
    :codes(try_every_code(space, givens))
  }
}

// Each given is only tried on the worlds that met those before it.
fn try_every_code(space: Space, givens: [Formula]) -> List<u32> {
  parallel.fold(
    space.code_count.ceil_div(batch_size),
    64,
    List<u32>(),
    (edit found, number) => {
      start = number * batch_size
      var candidates = space.codes_in(start, min(start + batch_size, space.code_count))
      for given in givens {
        keep_true(edit candidates, given.values(Batch.new(space, copy candidates)))
      }

      found.extend(candidates)
    },
    (edit found, take later) => found.append(later),
  )
}

fn keep_true(edit codes: List<u32>, truths: [Int]) {
  var kept = 0
  for at, truth in truths {
    codes[kept] = codes[at]
    kept += truth
  }

  codes.truncate(kept)
}

// Givens that can't fail may be applied in any order. So `rule` has all that can be solved, and the
// others are only tried on the worlds that follow it.
type Survey { space: read Space, grid: Grid, rule: Linear, others: List<Formula> }

fn Survey.new(space: Space, grid: Grid, givens: [Formula]) -> Survey {
  var rule: Linear? = none, others = List<Formula>()
  for given in givens {
    for term in conjuncts(given.term) {
      if Linear.of(term, true, space, grid.axis.variable) is some(solvable) {
        rule = if take rule is some(earlier) { Linear.both(earlier, solvable) } else { solvable }
      } else {
        others.push(Formula { ..given, term })
      }
    }
  }

  Survey { space, grid, rule: rule else Linear.always(), others }
}

fn conjuncts(term: Term) -> List<Term> {
  if term is :both(left, right) { conjuncts(left) + conjuncts(right) } else { [term] }
}

// The possible worlds in one window of the grid. It has either their codes or their bits.
type Piece { count: Size, word_count: Size, codes: List<u32> = [], bits: WorldSet? = none }

fn Survey.possible(self, min_for_bits: Int?) -> Found {
  // Each piece guesses the form of the whole from its own worlds, and is made again if it's wrong.
  var pieces = parallel.filled_by(@grid.place_count().ceil_div(@window_words()), number => {
    @piece(number, if min_for_bits is none { false } else { none })
  })

  count = pieces.sum(piece => piece.count)
  as_bits = min_for_bits is some(least)
    and count >= max(least, min_worlds_per_row * @grid.row_count)
    and count >= min_worlds_per_word * pieces.sum(piece => piece.word_count)
  pieces.parallel_each((number, edit piece) => {
    if piece.count > 0 and (piece.bits is not none) != as_bits { piece = @piece(number, as_bits) }
  })

  if not as_bits { return :codes(joined(pieces.map(piece => piece.codes[..]))) }

  var places = List<[u32]>(), words = List<[u32]>()
  for piece in pieces {
    some(bits) = piece.bits else continue
    places.push(bits.places[..])
    words.push(bits.words[..])
  }

  :bits(@grid, WorldSet.new(joined(places), joined(words)))
}

fn joined(lists: [[u32]]) -> List<u32> {
  var bounds: List<Int> = [0]
  for at, list in lists { bounds.push(bounds[at] + list.size) }

  var all = List.filled(bounds[lists.size], u32(0))
  parallel.parts(edit all, bounds, (at, edit part) => part.copy_from(lists[at]))
  all
}

fn Survey.window_words(self) -> Size { min(batch_size << @grid.shift, max_window_words) }

fn Survey.piece(self, number: Int, as_bits: Bool?) -> Piece {
  first = number * @window_words()
  end = min(first + @window_words(), @grid.place_count())
  var band = Band.new(@grid, @space, @grid.row_of(u32(first)), @grid.row_of(u32(end - 1)) + 1)
  window = Stretch { start: word_bits * first, end: word_bits * end }
  var (places, words) = linear.to_words(@rule.solve(edit band), window)
  band.clear_dealt(places, edit words)

  var worlds = WorldSet.new(places, words)
  for given in @others {
    worlds = Layout.in_rows(@grid).try_each(@space, given, worlds, :stored).compacted()
  }

  (count, word_count) = (worlds.count(), worlds.words.size)
  if as_bits else (count >= min_worlds_per_word * word_count) {
    Piece { count, word_count, bits: worlds }
  } else {
    Piece { count, word_count, codes: band.codes_of(worlds) }
  }
}
