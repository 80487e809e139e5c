// Where the author wants a dialogue to end. It's no part of the puzzle, so no character can know it
// and no report can show it.
import ./algebra
import ./model { Model }
import ./puzzle { Formula, Round, Statement }
import ./puzzle_file
import ./scene { Scene }
import ./world_set { WorldSet }

// The condition makes sense in every world that the setup allows.
pub type Goal { pub readonly condition: Formula }

pub data GoalMistake { message: Text }

// Whether a goal is met by none of the survivors, by only some of them, or by all.
pub type Standing = lost | open | reached

pub fn Goal.new(text: Str, model: Model) -> Goal {
  claim if succeeds {
    identical(result.condition, puzzle_file.parse_condition(text, model.puzzle))
  }

  condition = read_condition(text, model) catch mistake {
    fail GoalMistake { message: mistake.message }
  }

  Goal { condition }
}

fn read_condition(text: Str, model: Model) -> Formula {
  condition = puzzle_file.parse_condition(text, model.puzzle)
  if algebra.can_fail(condition.term, model.puzzle.space) {
    _ = model.worlds.meeting(condition, model.all_worlds())
  }

  condition
}

// Returns a round that would leave just the worlds that meet the goal. It's for counting them, and
// is never played.
pub fn Goal.as_round(self) -> Round {
  Round {
    statements: [Statement { speaker: none, fact: :plain(copy @condition), text: @condition.text }],
  }
}

pub fn Goal.standing(self, model: Model, survivors: WorldSet) -> Standing {
  claim (result is :reached) == Scene { model, survivors }.reaches(@condition)

  // The author is never told to give up on a world that's still possible.
  claim (result is :lost) == (not Scene { model, survivors }.allows(@condition))

  met = model.worlds.meeting(@condition, survivors) catch _ {
    panic("a goal makes sense in every world")
  }

  if met.is_empty() { return :lost }
  if survivors.first_outside(met) is none { :reached } else { :open }
}
