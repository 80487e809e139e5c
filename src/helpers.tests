// Short ways for any test to run the real code. The slow models that it's compared with are
// elsewhere.
import ./judge { play }
import ./memory { Budget }
import ./model { Model }
import ./puzzle_file
import ./world_set { WorldSet, filter_word, world_at }

pub fn model_of(source: Str, budget: Budget = Budget.new()) -> Frozen<Model> {
  Model.new(puzzle_file.parse(source, budget), budget)
}

// Plays the puzzle's dialogue, and describes each world that it leaves.
pub fn describe_survivors<T: Owned>(source: Str, describe: fn(Model, Int) -> T) -> List<T> {
  model = model_of(source)
  play(model, model.all_worlds(), model.puzzle.dialogue).list().map(world => describe(model, world))
}

// Returns the hidden values in each world that the dialogue leaves.
pub fn survivors_of(source: Str) -> List<List<Int>> {
  describe_survivors(source, (model, world) => {
    model.puzzle.hidden.parts.map(variable => model.worlds.value_in(world, variable))
  })
}

// Returns the worlds that pass the test, with every word kept.
pub fn filtered(worlds: WorldSet, passes: pure fn(Int) -> Bool) -> WorldSet {
  worlds.with_words(List.filled_by(worlds.words.size, at => {
    filter_word(worlds.words[at], world_at(worlds.places[at], 0), passes)
  }))
}
