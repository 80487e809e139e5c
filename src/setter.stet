// Turns a setup into a finished puzzle.
import ./goal { Goal }
import ./judge { play }
import ./memory { Budget }
import ./model { Model }
import ./puzzle { Round }
import ./puzzle_file
import ./repertoire
import ./report { Report }
import ./scene { Scene, is_ending }
import ./search { Effort, Settings }

// `source` is the author's file with any new rounds added, and `model` was read back from it and
// solved. There's no effort if the file needed no search.
pub data Generated { source: Text, model: Frozen<Model>, solution: Report, effort: Effort? }

spec fn Generated.last_scene(self) -> Scene {
  Scene { model: @model.value, survivors: @solution.ending.value }
}

pub type NoPuzzle =
  | already_impossible
  | already_solved
  | none_found(tried: Int)
  | goal_lost
  | goal_missed(tried: Int)

pub fn generate(setup: Str, settings: Settings) -> Generated {
  // The model is that of the text, and the ending is what its dialogue leaves.
  claim if succeeds {
    identical(result.model.puzzle, puzzle_file.parse(result.source, Budget.new(settings.memory)))
      and is_ending(result.solution.ending.value, result.model.value)
  }

  // That ending has exactly one answer, and reaches any goal.
  claim if succeeds {
    result.solution.has_one_answer and result.last_scene().has_one_answer()
  }

  claim if succeeds and settings.goal is some(text) {
    result.last_scene().reaches(puzzle_file.parse_condition(text, result.model.puzzle))
  }

  budget = Budget.new(settings.memory)
  (source, effort) = draft(setup, settings, budget)

  // The reader only gets the text, so solve that afresh, with nothing kept from the search.
  model = Model.new(puzzle_file.parse(source, budget), budget)
  solution = report.solve(model)
  if not solution.has_one_answer {
    panic("the generated puzzle doesn't have exactly one answer")
  }

  if settings.goal is some(text)
      and Goal.new(text, model).standing(model, solution.ending) is not :reached {
    panic("the generated puzzle doesn't reach its goal")
  }

  Generated { source, model, solution, effort }
}

// Returns the author's file with any rounds that it needs, and the effort of finding those.
fn draft(setup: Str, settings: Settings, budget: Budget) -> (Text, Effort?) {
  model = Model.new(puzzle_file.parse(setup, budget), budget)
  text = settings.goal else return draft_any_ending(setup, model, settings)
  draft_for_goal(setup, model, settings, Goal.new(text, model))
}

fn draft_any_ending(setup: Str, model: Frozen<Model>, settings: Settings) -> (Text, Effort?) {
  start = play(model, model.all_worlds(), model.puzzle.dialogue)
  if start.is_empty() { fail NoPuzzle.already_impossible }
  if model.answers().is_one_left(start) { fail NoPuzzle.already_solved }

  outcome = search.find(model, start, settings, none)
  rounds = outcome.best else fail NoPuzzle.none_found(outcome.effort.tried)
  (with_rounds(setup, model, rounds), outcome.effort)
}

fn draft_for_goal(
  setup: Str,
  model: Frozen<Model>,
  settings: Settings,
  take goal: Goal,
) -> (Text, Effort?) {
  start = play(model, model.all_worlds(), model.puzzle.dialogue)
  standing = goal.standing(model, start)
  if standing is :lost { fail NoPuzzle.goal_lost }

  // A dialogue that reaches the goal still isn't a puzzle while it leaves several answers.
  if standing is :reached and model.answers().is_one_left(start) { return (setup, none) }

  outcome = search.find(model, start, settings, goal)
  rounds = outcome.best else fail NoPuzzle.goal_missed(outcome.effort.tried)
  (with_rounds(setup, model, rounds), outcome.effort)
}

fn with_rounds(setup: Str, model: Model, rounds: [Round]) -> Text {
  "{setup.trim_end()}\n\n{repertoire.script(model.puzzle, rounds)}"
}
