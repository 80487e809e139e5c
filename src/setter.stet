// Turns a setup into a finished puzzle.
import ./goal { Goal }
import ./judge { play }
import ./memory { Budget }
import ./model { Model }
import ./puzzle_file
import ./repertoire
import ./report { Report }
import ./scene { Scene, is_ending }
import ./search { Settings }
import ./world_set { WorldSet }

// `source` is the author's file with any new rounds added, and `model` was read back from it and
// solved.
pub data Generated { source: Text, model: Frozen<Model>, solution: Report, tried: Int, solved: Int }

pub type NoPuzzle =
  | already_impossible
  | already_solved
  | none_found(tried: Int)
  | goal_lost
  | goal_missed(tried: Int)

pub fn generate(setup: Str, settings: Settings) -> Generated {
  claim if succeeds { result.solution.has_one_answer }

  // Playing the dialogue that the text has leaves exactly one answer.
  claim if succeeds {
    identical(result.model.puzzle, puzzle_file.parse(result.source, Budget.new(settings.memory)))
  }

  claim if succeeds {
    any end: WorldSet {
      is_ending(end, result.model.value)
        and Scene { model: result.model.value, survivors: end }.has_one_answer()
    }
  }

  // It also reaches any goal.
  claim if succeeds and settings.goal is some(text) {
    is_ending(result.solution.ending.value, result.model.value)
      and Scene { model: result.model.value, survivors: result.solution.ending.value }.reaches(
        puzzle_file.parse_condition(text, result.model.puzzle)
      )
  }

  budget = Budget.new(settings.memory)
  (source, outcome) = draft(setup, settings, budget)

  // The reader only gets the text, so solve that afresh, with nothing kept from the search.
  model = Model.new(puzzle_file.parse(source, budget), budget)
  solution = report.solve(model)
  if not solution.has_one_answer {
    panic("the generated puzzle doesn't have exactly one answer")
  }

  if settings.goal is some(text)
      and Goal.new(text, model).standing(model, solution.ending) is not :reached {
    panic("the generated puzzle doesn't reach its goal")
  }

  Generated { source, model, solution, tried: outcome.tried, solved: outcome.solved }
}

fn draft(setup: Str, settings: Settings, budget: Budget) -> (Text, search.Outcome) {
  model = Model.new(puzzle_file.parse(setup, budget), budget)
  goal = settings.goal.map(text => Goal.new(text, model))
  start = play(model, model.all_worlds(), model.puzzle.dialogue)
  has_one_answer = model.answers().is_one_left(start)
  if goal is some(wanted) {
    standing = wanted.standing(model, start)
    if standing is :lost { fail NoPuzzle.goal_lost }

    // A dialogue that reaches the goal still isn't a puzzle while it leaves several answers.
    if standing is :reached and has_one_answer {
      return (setup, search.Outcome { best: none, tried: 0, solved: 0 })
    }
  } else {
    if start.is_empty() { fail NoPuzzle.already_impossible }
    if has_one_answer { fail NoPuzzle.already_solved }
  }

  outcome = search.find(model, start, settings, goal)
  rounds = outcome.best else {
    if goal is none { fail NoPuzzle.none_found(outcome.tried) }
    fail NoPuzzle.goal_missed(outcome.tried)
  }

  ("{setup.trim_end()}\n\n{repertoire.script(model.puzzle, rounds)}", outcome)
}
