import sim
import ./goal { GoalMistake }
import ./helpers { model_of }
import ./plain { World }
import ./puzzle_file
import ./samples
import ./term { Term }

// The plain version of the search keeps each dialogue's worlds in a list, and shares no work.
type PlainSearch { puzzle: Puzzle, start: List<World>, moves: List<Move>, goal: Term? }
type PlainNode { plot: Plot, alive: List<World> }

fn PlainSearch.find(self, settings: Settings) -> Outcome {
  var rng = random.new(settings.seed), tried = 0, solved = List<Plot>()
  var beam: List<PlainNode> = [PlainNode { plot: [], alive: @start }]
  for rounds_left in reverse 0..settings.rounds {
    var open = List<PlainNode>()
    for node in beam {
      for move in 0..min(@moves.size, settings.tries - tried) {
        tried += 1
        alive = plain.play(@puzzle, node.alive, [@moves[move].round])
        if alive.is_empty() or alive.size == node.alive.size { continue }
        if not alive.any(world => @is_wanted(world)) { continue }
        plot = node.plot + [move]
        if plain.answers(@puzzle, alive).size == 1 and @reaches_goal(alive) {
          solved.push(plot)
        } else {
          open.push(PlainNode { plot, alive })
        }
      }
    }

    if rounds_left == 0 { break }
    width = (settings.tries - tried).ceil_div(min(rounds_left, 8)).ceil_div(@moves.size)
    var reached = Set<List<World>>()
    open.sort_by(node => -@appeal(node.plot))
    open.retain(node => reached.add(node.alive))
    if open.size > width {
      open.sort_by(node => node.alive.size)
      rng.shuffle(edit open[width / 2..])
      open.truncate(width)
    }

    beam = open
  }

  rng.shuffle(edit solved)
  solved.sort_by(plot => -@finished_appeal(plot))
  finalists = solved.first_items(16).map(plot => @trim(plot))
  best = finalists.max_by(plot => @finished_appeal(plot)).map(plot => @rounds(plot))
  Outcome { best, effort: Effort { tried, solved: solved.size } }
}

fn PlainSearch.rounds(self, plot: [Int]) -> List<Round> { plot.map(move => @moves[move].round) }

fn PlainSearch.is_wanted(self, world: World) -> Bool {
  if @goal is some(condition) { plain.value(condition, world) == 1 } else { true }
}

fn PlainSearch.reaches_goal(self, alive: [World]) -> Bool {
  not alive.is_empty() and alive.all(world => @is_wanted(world))
}

fn PlainSearch.left_by(self, plot: [Int]) -> List<World> {
  plain.play(@puzzle, @start, @rounds(plot))
}

fn PlainSearch.trim(self, plot: Plot) -> Plot {
  answers = plain.answers(@puzzle, @left_by(plot))
  for at in 0..plot.size {
    shorter = plot[..at] + plot[at + 1..]
    alive = @left_by(shorter)
    if plain.answers(@puzzle, alive) == answers and @reaches_goal(alive) { return @trim(shorter) }
  }

  plot
}

fn PlainSearch.appeal(self, plot: [Int]) -> Int {
  var points = 3 * plot.size + Set.of(plot).size, announced = Set<Statement>()
  speakers = plot.map(move => @moves[move].round.statements.map(said => said.speaker))
  for at, move in plot {
    if speakers[at].size > 1 {
      points -= 2
    } else if at > 0 and speakers[at] == speakers[at - 1] {
      points -= 4
    }

    for discovery in @moves[move].discoveries() {
      if at < plot.size / 2 { points -= 4 }
      if not announced.add(discovery) { points -= 6 }
    }
  }

  points
}

fn PlainSearch.finished_appeal(self, plot: [Int]) -> Int {
  @appeal(plot) + if @moves[plot[plot.size - 1]].discoveries().is_empty() { 0 } else { 10 }
}

fn compare_searches(source: Str, settings: Settings, condition: Text? = none) {
  puzzle = puzzle_file.parse(source)
  moves = repertoire.moves(puzzle, settings.depth)

  // judge.tests compares the setups that have a mistake.
  model = Model.new(puzzle) catch _ { return }
  start = plain.worlds_of(puzzle)
  goal = condition.map(text => Goal.new(text, model))
  slow = PlainSearch { puzzle, start, moves, goal: goal?.condition.term }
  if plain.answers(puzzle, start).size == 1 and slow.reaches_goal(start) { return }
  expected: Outcome? = slow.find(settings) catch _ { none }
  found: Outcome? = find(model, model.all_worlds(), settings, goal) catch _ { none }
  expect found == expected
}

const foreheads: [u8] = embed "../puzzles/foreheads.know"
const two_numbers: [u8] = embed "../puzzles/two_numbers.know"

test "real setups get the plain search's dialogue" {
  compare_searches(each(foreheads, two_numbers).utf8_lossy(), Settings { tries: 600 })
}

// An earlier fingerprint confused some of these sets, whose bits repeat, and so lost dialogues.
test "sets with regular patterns are told apart" {
  setup = """
    choose x from 1..16
    pick y, z from 1 2, 3 1, 3 4, 7 2
    A sees y, z - x
    B sees y + z, y
    C sees y * z + y
    ask x, y, z
    """
  compare_searches(setup, Settings { rounds: 12, depth: 3, seed: 2 })
}

test "generated setups get the plain search's dialogue" (seed: u8, depth: Depth) {
  set_time_limit(120s)
  source = samples.any_setup()
  trace(source)
  compare_searches(source, Settings { tries: 250, rounds: 4, depth, seed })
}

test "real setups get the plain search's dialogue for a goal" {
  goal = each("x = 3 and y = 4", "x = 2", "x != 2", "x > y")
  compare_searches(two_numbers.utf8_lossy(), Settings { tries: 600 }, goal)
}

test "generated setups get the plain search's dialogue for a goal" (seed: u8, depth: Depth) {
  set_time_limit(120s)
  var source = samples.any_setup()

  // With a small question, a dialogue often has one answer before it reaches the goal.
  source = source.replace("ask x, y, z", sim.one_of(["ask x, y, z", "C wonders z\nask x"]))
  goal = samples.any_condition(Sim.below(2))
  trace((source, goal))

  // goal.tests compares the goals that have a mistake.
  compare_searches(
    source,
    Settings { tries: 250, rounds: 4, depth, seed },
    goal,
  ) catch GoalMistake(_) {}
}

test "no tries are spent after a dialogue that has lost the goal" {
  model = model_of("choose x from 1..4\nAnn sees x / 2\nask x")
  goal = Goal.new("x = 1", model)

  // Ann has two statements. One leaves 1 and 4, and the other 2 and 3.
  expect find(model, model.all_worlds(), Settings {}, none).effort.tried == 6
  expect find(model, model.all_worlds(), Settings {}, goal).effort.tried == 4
}
