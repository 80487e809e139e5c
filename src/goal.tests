import sim
import ./helpers { model_of }
import ./judge { play }
import ./plain
import ./samples

fn standing_after(source: Str, goal: Str) -> Standing {
  model = model_of(source)
  Goal.new(goal, model).standing(model, play(model, model.all_worlds(), model.puzzle.dialogue))
}

fn mistake_in(source: Str, goal: Str) -> Text {
  _ = standing_after(source, goal) catch GoalMistake(mistake) { return mistake.message }
  "no mistake"
}

const pairs = "choose x, y from 1..4\ngiven x <= y\nAnn sees x\nask x, y\n"

test "a goal is reached if some world is left, and all that are left meet it" {
  expect standing_after(pairs, "x = 3") == :open
  expect standing_after(pairs, "x <= y") == :reached
  expect standing_after(pairs, "x > y") == :lost
  expect standing_after("{pairs}Ann: I know y", "x = 4") == :reached
  expect standing_after("{pairs}Ann: I know y", "x = 3") == :lost
  expect standing_after("{pairs}narrator: x > y", "x = x") == :lost
}

test "a goal is written as a given is" {
  expect standing_after(
    pairs,
    each(
      "\tx\u{a0}= 3 # The first.",
      "x = 3\n",
      "min(x,\n  y) = 3",
      "0 < y{"+y".repeat(2493)} < 9 * 999",
    ),
  ) == :open
  expect standing_after("deal a[2], b from 9, 10, J\nask a", "a has 10 and b = J") == :open
}

test "what a given can't have is a mistake in a goal" {
  for (goal, message) in [
    ("", "expected a value, but the line ends"),
    ("z = 1", "`z` isn't a value that's defined above"),
    ("x + y", "expected a condition, but `x + y` is a number"),
    ("Ann knows y", "what someone knows can't be used here"),
    ("x = 1, y = 2", "expected the end of the line, but found `, y = 2`"),
    ("x = 1\ngiven y = 2", "the condition has to be on one line"),
    ("x = 1\u{1b}", "this line has a control character"),
    ("x < max(2，y)", "in place of `，` (U+FF0C), write `,`"),
    ("x < max(2,500)", "write `2,500` as `2500` if it's one number, or else as `2, 500`"),
  ] {
    expect mistake_in(pairs, goal) == message
  }

  expect mistake_in(pairs, "{"not ".repeat(128)}x = 1") == "this is nested too deeply"
  expect mistake_in(pairs, "10 < y{"+y".repeat(2496)}").starts_with("this line is too long")
}

test "a given protects a goal and a round doesn't, in rows or not" {
  (last, has_rows) = each((4, false), (64, true))
  setup = "choose x from 1..4\nchoose y from 1..{last}\nAnn sees x\nask x, y\n"
  protected = "{setup}given x + y != y + 2"
  expect (model_of(protected).worlds.layout is :in_rows(_)) == has_rows

  goal = each("2 / (x - 2) = 1", "y / (x - 2) = 1")
  expect standing_after(protected, goal) == :open
  expect standing_after(setup, "x != 2 and {goal}") == :open
  expect mistake_in("{setup}narrator: x != 2", goal) == "`{goal}` divides by zero in some world"
}

test "generated goals stand as they do for the plain solver, or have its mistakes" (_run: u64) {
  set_time_limit(120s)
  (source, goal) = (samples.any_setup(), samples.any_condition(Sim.below(3)))
  trace((source, goal))

  // judge.tests compares the setups that have a mistake.
  model = model_of(source) catch _ { return }
  term = puzzle_file.parse("{source}given {goal}").givens[model.puzzle.givens.size].term
  worlds = plain.worlds_of(model.puzzle)
  met = worlds.filter(world => plain.value(term, world) == 1) catch _ {
    expect mistake_in(source, goal).ends_with(" in some world")
    return
  }

  expected: Standing = if met.is_empty() { :lost } else if met == worlds { :reached } else { :open }
  expect standing_after(source, goal) == expected
}
