// Turns a setup into a finished puzzle.
import ./judge { play }
import ./memory { Budget }
import ./model { Model }
import ./puzzle_file
import ./repertoire
import ./report { Report }
import ./scene { Scene, is_ending }
import ./search { Settings }
import ./world_set { WorldSet }

// `source` is the author's file with the new rounds added, and `model` was read back from it and
// solved.
pub data Generated { source: Text, model: Frozen<Model>, solution: Report, tried: Int, solved: Int }

pub type NoPuzzle = already_impossible | already_solved | none_found(tried: Int)

pub fn generate(setup: Str, settings: Settings) -> Generated {
  claim if succeeds { result.solution.has_one_answer }

  // Playing the dialogue that the text has leaves exactly one answer.
  claim if succeeds {
    identical(result.model.puzzle, puzzle_file.parse(result.source, Budget.new(settings.memory)))
  }

  claim if succeeds {
    any end: WorldSet {
      is_ending(end, result.model.value)
        and Scene { model: result.model.value, survivors: end }.has_one_answer()
    }
  }

  budget = Budget.new(settings.memory)
  (source, outcome) = draft(setup, settings, budget)

  // The reader only gets the text, so solve that afresh, with nothing kept from the search.
  model = Model.new(puzzle_file.parse(source, budget), budget)
  solution = report.solve(model)
  if not solution.has_one_answer {
    panic("the generated puzzle doesn't have exactly one answer")
  }

  Generated { source, model, solution, tried: outcome.tried, solved: outcome.solved }
}

fn draft(setup: Str, settings: Settings, budget: Budget) -> (Text, search.Outcome) {
  model = Model.new(puzzle_file.parse(setup, budget), budget)
  start = play(model, model.all_worlds(), model.puzzle.dialogue)
  if start.is_empty() { fail NoPuzzle.already_impossible }
  if model.answers().is_one_left(start) { fail NoPuzzle.already_solved }

  outcome = search.find(model, start, settings, none)
  rounds = outcome.best else fail NoPuzzle.none_found(outcome.tried)
  ("{setup.trim_end()}\n\n{repertoire.script(model.puzzle, rounds)}", outcome)
}
