// Searches for a good dialogue.
//
// It's a beam search. It tries every move after each dialogue in the beam, sets aside those that
// leave one answer, and takes some of the others as the next beam. The most appealing of the
// finished dialogues then lose any round that they don't need, and the best of those wins.
import cli
import parallel
import random
import ./agenda { Literal }
import ./judge { Judge }
import ./model { Model }
import ./puzzle { Round, Statement }
import ./repertoire { Depth, Move }
import ./tally { Fingerprint, Tally }
import ./world_set { WorldSet }

// Trimming a dialogue replays it once for each of its rounds, so only a few get that far.
const finalist_count = 16

// The tries that are left are shared among at most this many rounds, or a generous --rounds would
// make the beam too narrow to find anything.
const horizon = 8

pub type Positive = Int where it >= 1

pub data Settings {
  tries: Positive = 5000,  // try at most N dialogues
  rounds: Positive = 6,    // add at most N rounds
  depth: Depth = 2,        // nest "know" at most N deep
  seed: Int = 1,           // another seed explores other dialogues
}

pub Settings is cli.Cli

pub data Outcome { best: List<Round>?, tried: Int, solved: Int }

// A dialogue, as positions in the list of moves.
type Plot = List<Int>

// `literals` has what each of the moves says, as `root` prepared it.
type Search { root: Judge, moves: List<Move>, literals: List<List<Literal>> }
type Node { plot: Plot, judge: Judge }

// One move after a node of the beam. Its survivors aren't kept, since thousands of bit vectors
// would take gigabytes, and the few that are needed can be worked out again.
type Trial { parent: Int, plot: Plot, count: Int, fingerprint: Fingerprint, is_solved: Bool }

// Looks for rounds that take the worlds of `start` down to one answer.
pub fn find(model: Frozen<Model>, start: Frozen<WorldSet>, settings: Settings) -> Outcome {
  var root = Judge.new(model, start)
  moves = repertoire.moves(model.puzzle, settings.depth)
  literals = moves.map(move => root.prepare(move.round))
  search = Search { root, moves, literals }

  var rng = random.new(settings.seed), tried = 0, solved = List<Plot>()
  var beam: List<Node> = [Node { plot: [], judge: search.root }]
  for rounds_left in reverse 0..settings.rounds {
    budget = min(beam.size * search.moves.size, settings.tries - tried)
    trials = search.try_moves(beam, budget)
    tried += budget
    for trial in trials {
      if trial.is_solved { solved.push(trial.plot) }
    }

    if rounds_left == 0 or trials.is_empty() { break }
    width = (settings.tries - tried).ceil_div(min(rounds_left, horizon)).ceil_div(search.moves.size)
    chosen = search.choose(trials.filter(trial => not trial.is_solved), width, edit rng)
    beam = parallel.map(chosen, trial => search.extend(beam[trial.parent], trial.plot))
  }

  rng.shuffle(edit solved)  // This lets the seed break ties.
  Outcome { best: search.best_of(solved), tried, solved: solved.size }
}

// Tries the first `budget` pairs of a node and a move, and returns those that rule out some worlds
// but not all. A node's moves share one judge, and so share most of their sweeps.
fn Search.try_moves(self, beam: [Node], budget: Int) -> List<Trial> {
  answers = @root.model.answers()
  by_parent = parallel.filled_by(beam.size, parent => {
    var judge = copy beam[parent].judge, trials = List<Trial>()
    share = (budget - parent * @moves.size).clamp(0, @moves.size)
    for move, found in judge.tally_each(@literals[..share]) {
      some(Tally { count, fingerprint, ends: some((first, last)) }) = found else continue
      is_solved = answers.look_same(first, last)
        and (count <= 2 or answers.is_one_left(judge.where_all(@literals[move])))
      trials.push(Trial { parent, plot: beam[parent].plot + [move], count, fingerprint, is_solved })
    }

    trials
  })

  by_parent.join([])
}

// Half of the beam is the trials with the fewest worlds, which are nearest to an answer. The rest
// are random, since the greedy ones often reach a point where nobody has anything left to say.
fn Search.choose(self, take trials: List<Trial>, width: Int, edit rng: random.Rng) -> List<Trial> {
  // Of the dialogues that leave the same worlds, only the most appealing is worth going on with.
  var reached = Set<Fingerprint>()
  trials.sort_by_int(trial => -@appeal(trial.plot))
  trials.retain(trial => reached.add(trial.fingerprint))
  if trials.size > width {
    trials.sort_by_int(trial => trial.count)
    rng.shuffle(edit trials[width / 2..])
    trials.truncate(width)
  }

  trials
}

fn Search.extend(self, node: Node, take plot: Plot) -> Node {
  Node { judge: @play(node.judge, plot[node.plot.size..]), plot }
}

fn Search.play(self, take judge: Judge, plot: [Int]) -> Judge {
  for move in plot {
    left = judge.where_all(@literals[move])
    judge = judge.next(left)
  }

  judge
}

fn Search.best_of(self, take solved: List<Plot>) -> List<Round>? {
  solved.sort_by_int(plot => -@finished_appeal(plot))
  finalists = parallel.map(solved.first_items(finalist_count), plot => @trim(plot))
  finalists.max_by(plot => @finished_appeal(plot)).map(plot => @rounds(plot))
}

// Drops rounds until the reader couldn't reach the answer without any one of those that are left.
fn Search.trim(self, take plot: Plot) -> Plot {
  real = @play(@root, plot).survivors.first() else panic("a solved dialogue leaves a world")
  while @spare_round(plot, real) is some(at) { _ = plot.remove(at) }
  plot
}

// Finds a round without which the one answer is still that of the real world.
fn Search.spare_round(self, plot: [Int], real: Int) -> Int? {
  answers = @root.model.answers()
  var before = copy @root
  for at in 0..plot.size {
    left = @play(copy before, plot[at + 1..]).survivors
    if left.first() is some(world)
        and answers.look_same(world, real)
        and answers.is_one_left(left) {
      return at
    }

    before = @play(before, plot[at..at + 1])
  }

  none
}

// These two are a matter of taste. In the best puzzles, people take turns at saying that they don't
// know, in various ways, until suddenly they do. Nobody announces the same discovery twice.
fn Search.appeal(self, plot: [Int]) -> Int {
  var points = 3 * plot.size + Set.of(plot).size, announced = Set<Statement>()
  for at, index in plot {
    round = @moves[index].round
    if round.statements.size > 1 { points -= 2 }
    if at > 0 and has_same_lone_speaker(@moves[plot[at - 1]].round, round) { points -= 4 }
    for discovery in @moves[index].discoveries() {
      if at < plot.size / 2 { points -= 4 }
      if not announced.add(discovery) { points -= 6 }
    }
  }

  points
}

fn Search.finished_appeal(self, plot: [Int]) -> Int {
  has_punch_line = plot.last() is some(last) and not @moves[last].discoveries().is_empty()
  @appeal(plot) + if has_punch_line { 10 } else { 0 }
}

fn has_same_lone_speaker(one: Round, other: Round) -> Bool {
  one.statements is [a] and other.statements is [b] and a.speaker == b.speaker
}

fn Search.rounds(self, plot: [Int]) -> List<Round> { plot.map(move => @moves[move].round) }
