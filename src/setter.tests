import ./helpers { model_of }

type Digit = Int where 0 <= it <= 4
type Cell = (Digit, Digit)
type Rounds = Int where 1 <= it <= 5

// Ann sees a cell's row and Bob its column, and the answer is their sum, which cells can share.
fn setup_for(cells: [Cell]) -> Text {
  rows = cells.map(cell => "{cell.0} {cell.1}").join(", ")
  "pick row, column from {rows}\nAnn sees row\nBob sees column\nask row + column"
}

// This reader has only the dialogue's text, and shares no code with the program.
fn is_true(words: [Str], speaker: Str, real: Cell, alive: [Cell]) -> Bool {
  plain = words.filter(word => word != "now" and word != "still")
  who = if plain[0] == "I" { speaker } else { plain[0] }
  is_denied = plain[1].ends_with("n't")
  subject = plain[if is_denied { 3 } else { 2 }..]
  alike = alive.filter(cell => if who == "Ann" { cell.0 == real.0 } else { cell.1 == real.1 })
  if subject[0] == "the" { return is_denied != (answers_in(alike).size == 1) }

  truths = alike.map(cell => is_true(subject[1..], speaker, cell, alive))
  is_denied != (not truths.has(false) or (subject[0] == "whether" and not truths.has(true)))
}

fn answers_in(cells: [Cell]) -> List<Int> { Set.of(cells.map(cell => Int(cell.0 + cell.1))).keys() }

fn answers_after(rounds: [Text], cells: [Cell]) -> List<Int> {
  answers_in(cells_after(rounds, cells))
}

fn cells_after(rounds: [Text], cells: [Cell]) -> List<Cell> {
  var alive = copy cells
  for round in rounds {
    alive = alive.filter(cell => round.split(';').all(line => {
      (speaker, some(speech)) = line.cut(':') else panic("it isn't a statement")
      is_true(speech.words().list(), speaker, cell, alive)
    }))
  }

  alive
}

fn cells_for(mask: u32) -> List<Cell> {
  var cells: List<Cell> = [(0, 0), (0, 1)]
  for at in 2..25 {
    if ((mask *% 0x9e37_79b9) >> at) & 1 == 1 { cells.push((at / 5, at % 5)) }
  }

  cells
}

fn rounds_in(source: Str) -> List<Text> {
  source.replace("\nmeanwhile ", ";")
    .lines()
    .filter(line => line.contains(":"))
    .map(line => copy line)
}

test "the reader gets one answer, and needs every round" (
  mask: u32,
  seed: u8,
  most: Rounds,
  depth: repertoire.Depth,
) {
  cells = cells_for(mask)
  generated = generate(setup_for(cells), Settings {
    tries: 300,
    rounds: most,
    depth,
    seed,
  }) catch :none_found(_) {
    return
  }

  rounds = rounds_in(generated.source)
  expect 1 <= rounds.size <= most
  expect generated.effort is some(effort) and effort.tried <= 300

  answers = answers_after(rounds, cells)
  expect answers.size == 1
  for at in 0..rounds.size {
    expect answers_after(rounds[..at] + rounds[at + 1..], cells) != answers
  }
}

const digits = "choose x, y from 1..9\ngiven x <= y\nSam sees x + y\nPat sees x * y\nask x, y\n"

test "it rediscovers the well-known puzzle with nine rounds" {
  source = generate(digits, Settings { rounds: 12, depth: 1 }).source
  expect source.count("don't know") == 8 and source.ends_with("\nPat: now I know the answer\n")
}

test "it goes on from the author's own rounds" {
  opening = "{digits}Pat: I don't know x, y  # The file has no last newline."
  generated = generate(opening, Settings {})
  expect generated.source.starts_with(opening) and generated.model.puzzle.dialogue.size > 1
}

test "the largest settings end when the dialogues run out" {
  most = Int.max_value()
  generated = generate(digits, Settings { tries: most, rounds: each(most, 3), seed: -most })
  expect generated.effort is some(effort) and effort.solved > 0
}

test "it says why there's no puzzle" {
  expect generate("{digits}narrator: x > y", Settings {}) fails :already_impossible
  expect generate("{digits}narrator: x = 9", Settings {}) fails :already_solved
  expect generate("choose x from 1..2\nask x", Settings {}) fails :none_found(0)

  // An exhaustive search shows that the shortest dialogue here has three rounds.
  expect generate(digits, Settings { rounds: each(1, 2) }) fails :none_found(_)

  // Nothing that anyone sees tells x from y, so the answers always come in pairs.
  expect generate(digits.replace("<=", "!="), Settings {}) fails :none_found(_)
}

test "however near the limit a subject is, what's drafted can be read back" {
  subject = "x + {"0".repeat(each(4950..=4988))}"
  setup = "{digits}Sam wonders {each(subject[..], "x")}\nPat wonders {subject}\n"
  generated = generate(setup, Settings { tries: 300, depth: each(1, 2) }) catch :none_found(_) {
    return
  }

  expect report.solve(model_of(generated.source)).has_one_answer
}

test "however deeply a subject nests, what's drafted can be read back" {
  levels = each(123..=127)
  subject =
    each("whether {"not ".repeat(levels)}x = 2", "{"(".repeat(levels)}x{")".repeat(levels)}, y")
  settings = Settings { tries: 300, depth: each(1, 2, 3) }
  generated = generate("{digits}Pat wonders {subject}\n", settings) catch :none_found(_) { return }
  expect report.solve(model_of(generated.source)).has_one_answer
}

test "the reader gets one answer within the goal, and each round is needed for one of those" (
  mask: u32,
  goal_mask: u32,
  seed: u8,
  depth: repertoire.Depth,
) {
  (cells, wanted) = (cells_for(mask), cells_for(goal_mask))
  goal = wanted.map(cell => "row = {cell.0} and column = {cell.1}").join(" or ")
  settings = Settings { tries: 300, depth, seed, goal }
  source = generate(setup_for(cells), settings).source catch :goal_missed(_) { return }

  rounds = rounds_in(source)
  left = cells_after(rounds, cells)
  expect answers_in(left).size == 1 and left.all(cell => wanted.has(cell))
  for at in 0..rounds.size {
    others = cells_after(rounds[..at] + rounds[at + 1..], cells)
    expect answers_in(others) != answers_in(left) or others.any(cell => not wanted.has(cell))
  }

  expect generate(source, settings).source == source
}

test "each of the nine pairs that can be reached is found, whatever the seed" {
  seed = each(1..=10)
  var found = List<(Int, Int)>()
  for x in 1..=9 {
    for y in x..=9 {
      settings = Settings { seed, goal: "x = {x} and y = {y}" }
      generated = generate(digits, settings) catch :goal_missed(_) { continue }
      expect generated.solution.text.ends_with("\nAnswer: x = {x}, y = {y}.\n")
      found.push((x, y))
    }
  }

  expect found.size == 9
}

test "a dialogue that reaches the goal with several answers isn't a puzzle yet" {
  expect generate(digits, Settings { goal: "x <= y" }).source
    == generate(digits, Settings {}).source
  expect generate(digits, Settings { goal: "x <= y", rounds: 2 }) fails :goal_missed(_)
}

test "a round is added and kept for the goal, though the answer doesn't need it" {
  setup = """
    pick x, y, z from 1 1 1, 1 2 2, 1 2 3, 2 1 4
    Ann sees x
    Bob sees y
    Ann wonders z
    Bob wonders z
    ask x

    """
  (first, second) = ("Ann: I don't know z\n", "Bob: I know z\n")
  expect generate(setup + first, Settings {}) fails :already_solved

  settings = Settings { depth: 1, goal: "z = 1" }
  expect generate(setup + first, settings).source == "{setup}{first}\n{second}"
  expect generate(setup, settings).source == "{setup}\n{first}{second}"
}

test "a goal is lost if the file leaves no world, or only others" {
  round = each("x > y", "x = 9", "x > 3")
  expect generate("{digits}narrator: {round}", Settings { goal: "x = 3" }) fails :goal_lost
}
