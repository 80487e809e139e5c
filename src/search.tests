import ./plain { World }
import ./puzzle { Puzzle }
import ./puzzle_file
import ./samples

// The plain version of the search keeps each dialogue's worlds in a list, and shares no work.
type PlainSearch { puzzle: Puzzle, start: List<World>, moves: List<Move> }
type PlainNode { plot: Plot, alive: List<World> }

fn PlainSearch.find(self, settings: Settings) -> Outcome {
  var rng = random.new(settings.seed), tried = 0, solved = List<Plot>()
  var beam: List<PlainNode> = [PlainNode { plot: [], alive: @start }]
  for rounds_left in reverse 0..settings.rounds {
    var open = List<PlainNode>()
    for node in beam {
      for move in 0..min(@moves.size, settings.tries - tried) {
        tried += 1
        alive = plain.play(@puzzle, node.alive, [@moves[move].round])
        if alive.is_empty() or alive.size == node.alive.size { continue }
        plot = node.plot + [move]
        if plain.answers(@puzzle, alive).size == 1 {
          solved.push(plot)
        } else {
          open.push(PlainNode { plot, alive })
        }
      }
    }

    if rounds_left == 0 { break }
    width = (settings.tries - tried).ceil_div(min(rounds_left, 8)).ceil_div(@moves.size)
    var reached = Set<List<World>>()
    open.sort_by(node => -@appeal(node.plot))
    open.retain(node => reached.add(node.alive))
    if open.size > width {
      open.sort_by(node => node.alive.size)
      rng.shuffle(edit open[width / 2..])
      open.truncate(width)
    }

    beam = open
  }

  rng.shuffle(edit solved)
  solved.sort_by(plot => -@finished_appeal(plot))
  finalists = solved.first_items(16).map(plot => @trim(plot))
  best = finalists.max_by(plot => @finished_appeal(plot)).map(plot => @rounds(plot))
  Outcome { best, tried, solved: solved.size }
}

fn PlainSearch.rounds(self, plot: [Int]) -> List<Round> { plot.map(move => @moves[move].round) }

fn PlainSearch.answers(self, plot: [Int]) -> List<List<Int>> {
  plain.answers(@puzzle, plain.play(@puzzle, @start, @rounds(plot)))
}

fn PlainSearch.trim(self, plot: Plot) -> Plot {
  answers = @answers(plot)
  for at in 0..plot.size {
    shorter = plot[..at] + plot[at + 1..]
    if @answers(shorter) == answers { return @trim(shorter) }
  }

  plot
}

fn PlainSearch.appeal(self, plot: [Int]) -> Int {
  var points = 3 * plot.size + Set.of(plot).size, announced = Set<Statement>()
  speakers = plot.map(move => @moves[move].round.statements.map(said => said.speaker))
  for at, move in plot {
    if speakers[at].size > 1 {
      points -= 2
    } else if at > 0 and speakers[at] == speakers[at - 1] {
      points -= 4
    }

    for discovery in @moves[move].discoveries() {
      if at < plot.size / 2 { points -= 4 }
      if not announced.add(discovery) { points -= 6 }
    }
  }

  points
}

fn PlainSearch.finished_appeal(self, plot: [Int]) -> Int {
  @appeal(plot) + if @moves[plot[plot.size - 1]].discoveries().is_empty() { 0 } else { 10 }
}

fn compare_searches(source: Str, settings: Settings) {
  puzzle = puzzle_file.parse(source)
  moves = repertoire.moves(puzzle, settings.depth)

  // judge.tests compares the setups that have a mistake.
  model = Model.new(puzzle) catch _ { return }
  start = plain.worlds_of(puzzle)
  if plain.answers(puzzle, start).size == 1 { return }
  expected: Outcome? = PlainSearch { puzzle, start, moves }.find(settings) catch _ { none }
  found: Outcome? = find(model, model.all_worlds(), settings) catch _ { none }
  expect found == expected
}

const foreheads: [u8] = embed "../puzzles/foreheads.know"
const two_numbers: [u8] = embed "../puzzles/two_numbers.know"

test "real setups get the plain search's dialogue" {
  compare_searches(each(foreheads, two_numbers).utf8_lossy(), Settings { tries: 600 })
}

// An earlier fingerprint confused some of these sets, whose bits repeat, and so lost dialogues.
test "sets with regular patterns are told apart" {
  setup = """
    choose x from 1..16
    pick y, z from 1 2, 3 1, 3 4, 7 2
    A sees y, z - x
    B sees y + z, y
    C sees y * z + y
    ask x, y, z
    """
  compare_searches(setup, Settings { rounds: 12, depth: 3, seed: 2 })
}

test "generated setups get the plain search's dialogue" (seed: u8, depth: Depth) {
  set_time_limit(120s)
  source = samples.any_setup()
  trace(source)
  compare_searches(source, Settings { tries: 250, rounds: 4, depth, seed })
}
