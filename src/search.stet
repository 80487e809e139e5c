// Searches for a good dialogue.
//
// It's a beam search. It tries every move after each dialogue in the beam, sets aside those that
// leave one answer, and takes some of the others as the next beam. The most appealing of the
// finished dialogues then lose any round that they don't need, and the best of those wins.
//
// If there's a goal, a dialogue is only finished once it reaches that too, and one that has lost it
// is dropped.
import cli
import random
import ./agenda { Literal }
import ./estimate { Judges }
import ./goal { Goal, Standing }
import ./judge { Judge }
import ./memory { Budget, Megabytes, default_megabytes }
import ./model { Model }
import ./puzzle { Puzzle, Round, Statement }
import ./repertoire { Depth, Move }
import ./tally { Fingerprint, Tally }
import ./world_set { WorldSet }

// Trimming a dialogue replays it once for each of its rounds, so only a few get that far.
const finalist_count = 16

// Trimming tries this many of a dialogue's rounds together, though it only drops the first spare
// one.
const drops_at_once = 6

// A longer dialogue can be trimmed in too many ways to score them all.
const max_foreseen_rounds = 7

// The tries that are left are shared among at most this many rounds, or a generous --rounds would
// make the beam too narrow to find anything.
const horizon = 8

pub type Positive = Int where it >= 1

pub data Settings {
  tries: Positive = 5000,                 // try at most N dialogues
  rounds: Positive = 6,                   // add at most N rounds
  depth: Depth = 2,                       // nest "know" at most N deep
  seed: Int = 1,                          // another seed explores other dialogues
  goal: Text? = none,                     // end where this is true, as in "x = 3 and y = 4"
  memory: Megabytes = default_megabytes,  // refuse a run that may need more than N megabytes
}

pub Settings is cli.Cli { goal as "--goal CONDITION" }

pub data Outcome { best: List<Round>?, effort: Effort }

// How many dialogues a search tried, and how many of those were finished.
pub data Effort { tried: Int, solved: Int }

// A dialogue, as positions in the list of moves.
type Plot = List<Int>

// `literals` has what each of the moves says, as `root` prepared it. `discoveries` has a number for
// each of a move's discoveries, which is the same in any move that makes it. `goal` was prepared as
// a move is.
type Search {
  root: Judge,
  moves: List<Move>,
  literals: List<List<Literal>>,
  discoveries: List<List<Int>>,
  goal: List<Literal>?,
}

type Node { plot: Plot, judge: Judge, trials: List<Trial> = [] }

// One move after a node of the beam. Its survivors aren't kept, since thousands of bit vectors
// would take gigabytes, and the few that are needed can be worked out again.
type Trial {
  parent: Int,
  plot: Plot,
  appeal: Int,
  count: Int,
  fingerprint: Fingerprint,
  solution: Int?,  // A world that it leaves, if it's finished.
}

// Looks for rounds that take the worlds of `start` down to one answer, and reach any goal.
pub fn find(
  model: Frozen<Model>,
  start: Frozen<WorldSet>,
  settings: Settings,
  goal: Goal?,
) -> Outcome {
  proved require start.is_subset_of(model.worlds.all.value)

  var spare = copy model.spare
  moves = list_moves(model.puzzle, settings.depth, edit spare)
  room = Room.new(spare, model, moves, goal)

  var search = Search.new(model, start, moves, goal), rng = random.new(settings.seed)
  (solved, tried) = search.explore(settings, room, edit rng)
  effort = Effort { tried, solved: solved.size }
  room.need_for_trimming(solved.size, search.root.count)
  Outcome { best: search.best_of(solved, edit rng), effort }
}

// The moves are paid for before they're listed, since even the list may not fit.
fn list_moves(puzzle: Puzzle, depth: Depth, edit spare: Budget) -> List<Move> {
  spare.spend(estimate.moves(puzzle, depth))
  repertoire.moves(puzzle, depth)
}

// The memory that's left for a search's dialogues. A search that won't fit is refused, and never
// narrowed, since that would change what's found.
type Room { spare: Budget, judges: Judges, move_count: Size }

// Sets aside what it takes to judge the moves, and any goal.
fn Room.new(take spare: Budget, model: Model, moves: [Move], goal: Goal?) -> Room {
  var judged = moves.map(move => move.round)
  if goal is some(wanted) { judged.push(wanted.as_round()) }
  judges = Judges.new(model, judged)
  spare.spend(judges.at_work)
  Room { spare, judges, move_count: moves.size }
}

// For the beam and the trials that will replace it, every move after each of them, and the
// dialogues that are solved. None has more than this many rounds.
fn Room.need_for_beams(self, beam: [Node], chosen: [Trial], solved_count: Int, rounds: Int) {
  counts = beam.map(node => node.judge.count) + chosen.map(trial => trial.count)
  records = estimate.dialogues(counts.size * @move_count + solved_count, rounds)
  @spare.need(records + counts.sum(count => @judges.waiting(count)))
}

// Each shortening of a finalist may leave as many worlds as the search started with.
fn Room.need_for_trimming(self, solved_count: Int, world_count: Int) {
  @spare.need(min(solved_count, finalist_count) * drops_at_once * @judges.waiting(world_count))
}

fn Search.new(
  model: Frozen<Model>,
  start: Frozen<WorldSet>,
  take moves: List<Move>,
  goal: Goal?,
) -> Search {
  proved require start.is_subset_of(model.worlds.all.value)

  var root = Judge.new(model, start)
  literals = moves.map(move => root.prepare(move.round))
  goal_literals = goal.map(wanted => root.prepare(wanted.as_round()))
  var numbers = Map<Statement, Int>()
  discoveries = moves.map(move => {
    move.discoveries().map(discovery => copy numbers.get_or_insert(discovery, numbers.size))
  })

  Search { root, moves, literals, discoveries, goal: goal_literals }
}

// Runs the beam. Returns the dialogues that are finished, and how many it tried in all.
fn Search.explore(
  edit self,
  settings: Settings,
  room: Room,
  edit rng: random.Rng,
) -> (List<Finalist>, Int) {
  var tried = 0, solved = List<Finalist>()
  var beam: List<Node> = [Node { plot: [], judge: @root }]
  for rounds_left in reverse 0..settings.rounds {
    tries = min(beam.size * @moves.size, settings.tries - tried)
    trials = @try_moves(edit beam, tries)
    if tried == 0 { @root = beam[0].judge }  // Trimming starts from its findings.
    tried += tries
    for trial in trials {
      if trial.solution is some(real) { solved.push(Finalist { plot: trial.plot, real }) }
    }

    if rounds_left == 0 or trials.is_empty() { break }
    width = (settings.tries - tried).ceil_div(min(rounds_left, horizon)).ceil_div(@moves.size)
    chosen = @choose(trials.into_filtered(trial => trial.solution is none), width, edit rng)
    room.need_for_beams(beam, chosen, solved.size, settings.rounds - rounds_left + 1)
    beam = @extend(beam, chosen)
  }

  (solved, tried)
}

// Tries the first `tries` pairs of a node and a move, and returns those that rule out some worlds
// but not all, and don't lose the goal. A node's moves share one judge, and so share most of their
// sweeps.
fn Search.try_moves(self, edit beam: [Node], tries: Int) -> List<Trial> {
  beam.parallel_each((parent, edit node) => {
    share = (tries - parent * @moves.size).clamp(0, @moves.size)
    node.trials = @trials_after(edit node, parent, share)
    node.judge.lighten()
  })

  var trials = List<Trial>()
  for edit node in beam { trials.append(node.trials.take()) }
  trials
}

fn Search.trials_after(self, edit node: Node, parent: Int, move_count: Size) -> List<Trial> {
  answers = @root.model.answers()
  var trials = List<Trial>()
  for move, (found, standing) in @size_up(edit node.judge, @literals[..move_count]) {
    some(Tally { count, fingerprint, ends: some((first, last)) }) = found else continue
    if standing is :lost { continue }
    is_solved = standing is :reached
      and answers.look_same(first, last)
      and (count <= 2 or answers.is_one_left(node.judge.where_all(@literals[move])))
    solution = if is_solved { some(first) } else { none }
    plot = node.plot + [move]
    trials.push(Trial { parent, appeal: @appeal(plot), plot, count, fingerprint, solution })
  }

  trials
}

// Returns each move's tally, and where it would leave the goal. Any move that has a tally reaches
// the goal if there's none.
fn Search.size_up(self, edit judge: Judge, moves: [List<Literal>]) -> List<(Tally?, Standing)> {
  goal = @goal else return judge.tally_each(moves).map(left => (left, Standing.reached))
  tallies = judge.tally_each(moves + moves.map(literals => goal + literals))
  List.filled_by(moves.size, move => {
    (left, met) = (tallies[move], tallies[moves.size + move])
    standing: Standing = if met is none {
      :lost
    } else if met?.count == left?.count {
      :reached
    } else {
      :open
    }

    (left, standing)
  })
}

// Half of the beam is the trials with the fewest worlds, which are nearest to an answer. The rest
// are random, since the greedy ones often reach a point where nobody has anything left to say.
fn Search.choose(self, take trials: List<Trial>, width: Int, edit rng: random.Rng) -> List<Trial> {
  // Of the dialogues that leave the same worlds, only the most appealing is worth going on with.
  var reached = Set<Fingerprint>()
  trials.sort_by_int(trial => -trial.appeal)
  trials.retain(trial => reached.add(trial.fingerprint))
  if trials.size > width {
    trials.sort_by_int(trial => trial.count)
    rng.shuffle(edit trials[width / 2..])
    trials.truncate(width)
  }

  trials
}

// A node, the moves that it's to be extended by, and then their judges in its place.
type Family { parent: Judge?, moves: List<Int> = [], children: List<Judge> = [] }

// Returns the next beam. Each node of this one is freed as soon as it's no longer needed.
fn Search.extend(self, take beam: List<Node>, chosen: [Trial]) -> List<Node> {
  var families = List<Family>()
  for node in take beam { families.push(Family { parent: node.judge }) }
  for trial in reverse chosen {
    families[trial.parent].moves.push(trial.plot[trial.plot.size - 1])
  }

  for edit family in families {
    if family.moves.is_empty() { family.parent = none }
  }

  families.parallel_each((_, edit family) => {
    if family.parent.take() is some(parent) { family.children = @branch(parent, family.moves) }
  })

  chosen.map(trial => {
    judge = families[trial.parent].children.pop() else panic("each move has a child")
    Node { plot: trial.plot, judge }
  })
}

// Returns the judge that would follow each of the moves. They share their sweeps.
fn Search.branch(self, take judge: Judge, moves: [Int]) -> List<Judge> {
  moves.map(move => {
    left = judge.where_all(@literals[move])
    judge.next(left)
  })
}

// Returns the finalist that's most appealing once it's trimmed, or one of those that tie.
// Those that might still win are trimmed first, so most never have to be.
fn Search.best_of(self, take finalists: List<Finalist>, edit rng: random.Rng) -> List<Round>? {
  rng.shuffle(edit finalists)  // This lets the seed break ties.
  finalists.sort_by_int(finalist => -@finished_appeal(finalist.plot))
  finalists.truncate(finalist_count)

  var at_once = 1
  loop {
    prospects = finalists.map(finalist => @prospect(finalist))
    ranking = prospects.sorted_indexes((a, b) => a > b)
    leader = finalists[try ranking.first()]
    if leader.is_trimmed() { return @rounds(leader.plot) }

    @trim(edit finalists, ranking.filter(at => not finalists[at].is_trimmed()).first_items(at_once))
    at_once = min(3 * at_once, finalist_count)
  }
}

// Returns the most appeal that a finalist could have once it's trimmed.
fn Search.prospect(self, finalist: Finalist) -> Int {
  if finalist.is_trimmed() { return @finished_appeal(finalist.plot) }
  if finalist.plot.size > max_foreseen_rounds { return Int.max_value() }
  @best_appeal([], finalist.plot)
}

// Returns the most appeal of `kept`, followed by any of the other moves in their order.
fn Search.best_appeal(self, kept: [Int], others: [Int]) -> Int {
  [next, ..] = others else return @finished_appeal(kept)
  max(@best_appeal(kept, others[1..]), @best_appeal(kept + [next], others[1..]))
}

// A dialogue that leads to `real`, and has been found to need each of its first `needed` rounds.
type Finalist { plot: Plot, real: Int, needed: Size = 0 }

fn Finalist.is_trimmed(self) -> Bool { @needed == @plot.size }

// Returns the plot without one round, for each of the next few that are in question.
fn Finalist.shortenings(self) -> List<Plot> {
  List.filled_by(min(@plot.size - @needed, drops_at_once), step => {
    @plot[..@needed + step] + @plot[@needed + step + 1..]
  })
}

// Takes a step in trimming each of the chosen finalists, and drops its first round without which
// the reader would reach the same answer, and any goal. They have much in common, so they're played
// together.
fn Search.trim(self, edit finalists: [Finalist], chosen: [Int]) {
  plots = Set.of(chosen.flat_map(at => finalists[at].shortenings())).keys()
  endings = Map.of_pairs(@play_out(@root, plots, 0))
  for at in chosen {
    edit finalist = finalists[at]
    for shorter in finalist.shortenings() {
      if endings[shorter] is some(world) and @root.model.answers().look_same(world, finalist.real) {
        (finalist.plot, finalist.needed) = (shorter, 0)
        break
      }

      finalist.needed += 1
    }
  }
}

// Some plots that start with the same moves, the judge that those lead to, and then their endings.
type Fork { judge: Judge?, plots: List<Plot>, endings: List<(Plot, Int?)> = [] }

// Returns each plot with a world that it leaves, if it's finished. The plots all start with
// the same `played` moves, which led to this judge.
fn Search.play_out(
  self,
  take judge: Judge,
  take plots: List<Plot>,
  take played: Size,
) -> List<(Plot, Int?)> {
  while plots[0].get(played) is some(move) and plots.all(plot => plot.get(played) == move) {
    left = judge.where_all(@literals[move])
    judge = judge.next(left)
    played += 1
  }

  var endings = List<(Plot, Int?)>(), longer = Map<Int, List<Plot>>()
  for plot in take plots {
    if plot.size > played and judge.count > 0 {
      longer.get_or_insert(plot[played], []).push(plot)
    } else if @is_finished(edit judge) {
      endings.push((plot, judge.survivors.first()))
    } else {
      endings.push((plot, none))
    }
  }

  moves = longer.keys()
  var forks = List<Fork>()
  for at, child in take @branch(judge, moves) {
    forks.push(Fork { judge: child, plots: longer[moves[at]] })
  }

  forks.parallel_each((_, edit fork) => {
    if fork.judge.take() is some(child) {
      fork.endings = @play_out(child, fork.plots.take(), played + 1)
    }
  })

  endings + forks.flat_map(fork => fork.endings)
}

fn Search.is_finished(self, edit judge: Judge) -> Bool {
  if not judge.model.answers().is_one_left(judge.survivors) { return false }
  goal = @goal else return true
  judge.where_all(goal).count() == judge.count
}

// These two are a matter of taste. In the best puzzles, people take turns at saying that they don't
// know, in various ways, until suddenly they do. Nobody announces the same discovery twice.
fn Search.appeal(self, plot: [Int]) -> Int {
  var points = 3 * plot.size + Set.of(plot).size, announced = Set<Int>()
  for at, index in plot {
    round = @moves[index].round
    if round.statements.size > 1 { points -= 2 }
    if at > 0 and has_same_lone_speaker(@moves[plot[at - 1]].round, round) { points -= 4 }
    for discovery in @discoveries[index] {
      if at < plot.size / 2 { points -= 4 }
      if not announced.add(discovery) { points -= 6 }
    }
  }

  points
}

fn Search.finished_appeal(self, plot: [Int]) -> Int {
  has_punch_line = plot.last() is some(last) and not @discoveries[last].is_empty()
  @appeal(plot) + if has_punch_line { 10 } else { 0 }
}

fn has_same_lone_speaker(one: Round, other: Round) -> Bool {
  one.statements is [a] and other.statements is [b] and a.speaker == b.speaker
}

fn Search.rounds(self, plot: [Int]) -> List<Round> { plot.map(move => @moves[move].round) }
