import random
import sim
import ./helpers { model_of, survivors_of }
import ./plain
import ./puzzle_file
import ./repertoire
import ./samples

const muddy = "choose a, b from 0..1\ngiven a + b > 0\nAnn sees b\nBob sees a\nask a, b\n"

test "speaking together differs from speaking in turn" {
  expect survivors_of("{muddy}Ann: I don't know a\nmeanwhile Bob: I don't know b") == [[1, 1]]
  expect survivors_of("{muddy}Ann: I don't know a\nBob: I don't know b").is_empty()
}

test "a character has to know a fact to say it, and the narrator doesn't" {
  expect survivors_of("{muddy}Ann: a = 1") == [[1, 0]]
  expect survivors_of("{muddy}narrator: a = 1") == [[1, 0], [1, 1]]
}

test "the first half of a sentence tells nobody anything about the second" {
  expect survivors_of("{muddy}narrator: a = 1 and Ann doesn't know a") == [[1, 1]]
}

test "a formula only has to make sense in the worlds that are left" {
  expect survivors_of("{muddy}narrator: b = 1\nBob: a / b = 1") == [[1, 1]]
  expect survivors_of("{muddy}Bob: a / b = 1") fails puzzle.Mistake { line: some(6), .. }
}

// The plain version follows SPEC.md's words, with a list of worlds and no bits, groups or cache.
const setup = """
  choose x, y, z from 0..2
  given x + y + z > 0
  P0 sees x + y
  P1 sees y * z, x > 0
  P2 sees z
  ask x

  """

data World { x: Int, y: Int, z: Int }

type Claim =
  | sum_below(Int)
  | is_false(Claim)
  | all_of(Claim, Claim)
  | one_of(Claim, Claim)
  | knows_that(Int, Claim)
  | knows_whether(Int, Claim)
  | knows_y(Int)

fn seen_by(who: Int, w: World) -> (Int, Bool) {
  match who {
    0 => (w.x + w.y, false)
    1 => (w.y * w.z, w.x > 0)
    else => (w.z, false)
  }
}

fn alike(who: Int, real: World, alive: [World]) -> List<World> {
  alive.filter(other => seen_by(who, other) == seen_by(who, real))
}

fn Claim.holds(self, w: World, alive: [World]) -> Bool {
  match self {
    :sum_below(limit) => w.x + w.y + w.z < limit
    :is_false(inner) => not inner.holds(w, alive)
    :all_of(a, b) => a.holds(w, alive) and b.holds(w, alive)
    :one_of(a, b) => a.holds(w, alive) or b.holds(w, alive)
    :knows_that(who, inner) => alike(who, w, alive).all(other => inner.holds(other, alive))
    :knows_whether(who, inner) => {
      truth = inner.holds(w, alive)
      alike(who, w, alive).all(other => inner.holds(other, alive) == truth)
    }
    :knows_y(who) => alike(who, w, alive).all(other => other.y == w.y)
  }
}

fn Claim.source(self) -> Text {
  match self {
    :sum_below(limit) => "x + y + z < {limit}"
    :is_false(inner) => "not ({inner.source()})"
    :all_of(a, b) => "({a.source()}) and ({b.source()})"
    :one_of(a, b) => "({a.source()}) or ({b.source()})"
    :knows_that(who, inner) => "P{who} knows that {inner.source()}"
    :knows_whether(who, inner) => "P{who} knows whether {inner.source()}"
    :knows_y(who) => "P{who} knows y"
  }
}

fn random_claim(edit rng: random.Rng, depth: Int) -> Claim {
  who = rng.below(3)
  if depth == 0 {
    return if rng.chance(0.5) { :knows_y(who) } else { :sum_below(rng.between(2, 6)) }
  }

  inner = random_claim(edit rng, depth - 1)
  match rng.below(6) {
    0 => :all_of(inner, random_claim(edit rng, depth - 1))
    1 => :one_of(inner, random_claim(edit rng, depth - 1))
    2 => :knows_that(who, inner)
    3 => :knows_whether(who, inner)
    else => :is_false(inner)
  }
}

test "every dialogue leaves the same worlds as in the plain version" (seed: u64) {
  var rng = random.new(seed), source = copy setup
  var alive = List
    .filled_by(27, n => World { x: n / 9, y: n / 3 % 3, z: n % 3 })
    .filter(w => w.x + w.y + w.z > 0)
  for _ in 0..6 {
    var round = "", left = copy alive
    for turn in 0..rng.between(1, 3) {
      depth = rng.below(4)
      said = random_claim(edit rng, depth)
      who = rng.below(4)
      (name, heard) = if who == 3 {
        ("narrator", said)
      } else {
        ("P{who}", Claim.knows_that(who, said))
      }

      round.add("{if turn > 0 { "meanwhile " } else { "" }}{name}: {said.source()}\n")
      left.retain(w => heard.holds(w, alive))
    }

    expect survivors_of(source + round).map(row => World { x: row[0], y: row[1], z: row[2] })
      == left

    // Going on from no worlds would test nothing.
    if not left.is_empty() {
      source.add(round)
      alive = left
    }
  }
}

fn plain_survivors_of(source: Str) -> List<List<Int>>? {
  parsed = puzzle_file.parse(source)
  {
    all = plain.worlds_of(parsed)
    if all.is_empty() { return none }
    for view in parsed.views() { _ = all.map(world => plain.seen(view, world)) }
    plain.play(parsed, all, parsed.dialogue)
  } catch _ {
    none
  }
}

const puzzles = embed "../puzzles/"

test "real puzzles leave the plain solver's worlds" {
  for (_, bytes) in puzzles {
    source = bytes.utf8_lossy()
    if puzzle_file.parse(source).space.code_count > 10_000 { continue }  // test/large.sh has these.
    expect survivors_of(source) == plain_survivors_of(source)
  }
}

test "generated puzzles leave the plain solver's worlds, or fail as it does" (_run: u64) {
  var source = samples.any_setup()
  for _ in 0..5 {
    longer = source + samples.any_round()
    trace(longer)
    found: List<List<Int>>? = survivors_of(longer) catch _ { none }
    expect found == plain_survivors_of(longer)
    if found is some(worlds) and not worlds.is_empty() { source = longer }
  }
}

test "a doubt about a product is kept up to date through a long dialogue" (_run: u64) {
  var source = "choose x, y from 2..45\ngiven x < y\nS sees x + y\nP sees x * y\nask x, y\n"
  for _ in 0..8 {
    source.add(sim.one_of([
      "P: I don't know x\n",
      "S: I don't know whether P knows y\n",
      "narrator: P doesn't know x or x > 20\n",
      "narrator: x != {Sim.below(45)} or y < 35\n",
      "narrator: y % 7 != {Sim.below(7)}\n",
    ]))
  }

  trace(source)
  expect survivors_of(source) == plain_survivors_of(source)
}

test "over a million worlds, a round's tally describes the worlds that it leaves" (_run: u64) {
  set_time_limit(120s)
  views = ["x", "y", "x + y", "y - x", "x % 7, y"]
  source = """
    choose x, y from 1..1500
    given x < y + {Sim.below(200)}
    A sees {sim.one_of(views)}
    B sees {sim.one_of(views)}
    A wonders whether x > {Sim.below(1500)}
    ask x, y
    """
  trace(source)
  model = model_of(source)
  var judge = Judge.new(model, model.all_worlds())
  rounds = repertoire.moves(model.puzzle, 2).map(move => judge.prepare(move.round))
  for at, found in judge.tally_each(rounds) {
    left = judge.where_all(rounds[at])
    if found is some(Tally { count, ends: some((first, last)), .. }) {
      expect count == left.count() and left.first() == first and left.last() == last
    } else {
      expect left.is_empty() or left.count() == judge.count
    }
  }
}

test "a view that overflows is a mistake, even beside the variable that it multiplies" {
  expect survivors_of(
    "choose y from 0..9\nAnn sees y, y * 4611686018427387904\nask y"
  ) fails puzzle.Mistake { line: some(2), .. }
}

test "a value that fails in only some worlds is a mistake, whatever it's listed with" (_run: u64) {
  (draw, other) = (samples.any_draw(), samples.any_number(0))
  for risky in ["z * 1152921504606846976", "9223372036854775800 + z", "x / (z - 2)"] {
    for place in ["B sees V\nask x", "ask V", "A wonders V\nask x", "ask x\nA: I know V"] {
      view = sim.one_of(["{risky}, {other}", "{other}, {risky}"])
      source = "{draw}\nA sees x\n{place.replace("V", view)}"
      trace(source)
      found: List<List<Int>>? = survivors_of(source) catch _ { none }
      expect found == plain_survivors_of(source)
    }
  }
}

// Returns how many findings a judge has to hand on after the dialogue.
fn findings_after(source: Str) -> Int {
  model = model_of(source)
  var judge = Judge.new(model, model.all_worlds())
  for round in model.puzzle.dialogue {
    left = judge.after(round)
    judge.advance(left)
  }

  judge.findings.size
}

const factors = "choose x, y from 2..45\nS sees x + y\nP sees x * y\nask x, y\n"

test "a doubt that's admitted in every round is only kept once" {
  expect findings_after(factors + "P: I don't know x\n".repeat(50)) == 1
}

test "a doubt about some values is kept once, whoever mentions it and however it's written" {
  lines = [
    "P: I don't know the answer",
    "P: now I know x,y",
    "narrator: P doesn't know (x), (y)",
    "narrator: not P knows x, y",
  ]
  expect findings_after("{factors}{each(lines)}\n{each("", "meanwhile ")}{each(lines)}") == 1
}
