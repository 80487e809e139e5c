import ./helpers { model_of }
import ./model { Model }
import ./plain { World }
import ./puzzle { Puzzle }
import ./puzzle_file
import ./report
import ./samples

// The worlds are 0: (1, 2), 1: (2, 1), 2: (2, 3), 3: (3, 2), 4: (3, 4) and 5: (4, 3).
const neighbors = "choose a, b from 1..4\ngiven abs(a - b) = 1\nAnn sees a\nBob sees b\nask a, b\n"

// Leaves out the heading.
fn why(dialogue: Str, world: Int) -> Text {
  model = model_of(neighbors + dialogue)
  survivors = model.all_worlds()
  var judge = Judge.new(model, survivors)
  why_ruled_out(edit judge, model.puzzle.dialogue[0], world)[1..].map(line => line[2..]).join("\n")
}

test "knowing a value, and not knowing it" {
  expect why("Ann: I know b", 1) == "Ann would see a = 2, and couldn't rule out a = 2, b = 3."
  expect why("Ann: I don't know b", 0)
    == "Ann would see a = 1, which fits only that world, and would know that b = 2."
}

test "a nested statement is followed into the world that spoils it" {
  expect why("Ann: I know that Bob doesn't know a", 2) == """
    Ann would see a = 2, and couldn't rule out a = 2, b = 1, where:
      Bob would see b = 1, which fits only that world, and would know that a = 2.
    """
}

test "knowing whether covers both ways" {
  expect why("Ann: I don't know whether b = 2", 1)
    == "Ann would see a = 2, which fits 2 worlds, and would know that \"b = 2\" is false."
  expect why("Ann: I know whether b > a", 1)
    == "Ann would see a = 2, and couldn't rule out a = 2, b = 3, where:\n  \"b > a\" would be true."
}

test "only the parts that matter are explained" {
  rival = "Bob would see b = 2, and couldn't rule out a = 3, b = 2."
  expect why("Ann: I know b\nmeanwhile Bob: I know a", 0) == rival
  expect why("narrator: Ann knows b and Bob knows a", 0) == rival
  expect why("narrator: a > 1 or Bob knows a", 0) == "\"a > 1\" would be false.\n{rival}"
  expect why("Bob: a > 1", 0) == "\"a > 1\" would be false."
}

// Reads "x = 1, y = 2" or "x > 1 is true", whose formulas may have commas of their own.
fn values_in(text: Str) -> List<Int> {
  text.split(',').filter_map(part => {
    [.., "=" | "is", last] = part.trim_chars(":").trim_chars(".").words().list() else return none
    if last is "true" | "false" { Int(last == "true") } else { last.to_int() }
  })
}

// Checks what a step of a printed solution says, given the plain solver's worlds before and after.
fn check_step(puzzle: Puzzle, step: Str, alive: [World], left: [World]) {
  some(example) = step.cut_text("For example, it can't be that ").1 else {
    expect left == alive and step.contains("That rules nothing out.")
    return
  }

  lost = counted(alive.size - left.size, "world")
  expect step.contains("That rules out {lost}, and leaves {left.size.with_commas()}.")

  lines = example.cut_text("Still possible:").0.lines()
  ruled_out = values_in(lines[0])
  expect alive.has(ruled_out) and not left.has(ruled_out)

  // A line is about the world that was last named at a smaller indent.
  var supposed: List<(Int, World)> = [(-1, ruled_out)]
  for line in lines[1..] {
    indent = line.size - line.trim_start().size
    supposed.retain(((depth, _)) => depth < indent)
    if check_reason(puzzle, line.trim(), supposed[supposed.size - 1].1, alive) is some(rival) {
      supposed.push((indent, rival))
    }
  }
}

// Checks what a line says that someone would see in the world, and returns any rival that it names.
fn check_reason(puzzle: Puzzle, line: Str, world: World, alive: [World]) -> World? {
  (name, some(rest)) = line.cut_text(" would see ") else return none
  view = puzzle.characters[puzzle.find_character(name) else panic("it names a character")].sees
  sight = plain.seen(view, world)
  alike = alive.filter(other => plain.seen(view, other) == sight)
  if rest.cut_text(", and couldn't rule out ") is (seen, some(named)) {
    rival = values_in(named)
    expect values_in(seen) == sight and alike.has(rival) and rival != world
    return rival
  }

  (seen, some(fits)) = rest.cut_text(", which fits ") else panic("it names a rival or a count")
  expect values_in(seen) == sight
  expect fits.cut(',').0
    == if alike.size == 1 { "only that world" } else { counted(alike.size, "world") }
  none
}

test "an example is ruled out by its round, and a rival had survived and looks the same" (
  _run: u64,
) {
  var source = samples.any_setup()
  for _ in 0..6 {
    longer = source + samples.any_round()
    trace(longer)
    puzzle = puzzle_file.parse(longer)

    // judge.tests compares the puzzles that have a mistake.
    solution = report.solve(Model.new(puzzle)) catch _ { continue }
    steps = solution.text.split_text("\n\n").list()
    var alive = plain.worlds_of(puzzle)
    for number, round in puzzle.dialogue {
      left = plain.play(puzzle, alive, [round])
      check_step(puzzle, steps[steps.size - 1 - puzzle.dialogue.size + number], alive, left)
      alive = left
    }

    answers = plain.answers(puzzle, alive)
    expect solution.has_one_answer == (answers.size == 1)
    if answers is [only] { expect values_in(steps[steps.size - 1].trim()) == only }
    if not alive.is_empty() { source = longer }
  }
}
