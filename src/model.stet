// All that's worked out before anyone speaks: the possible worlds, and how each view groups them.
import parallel
import ./groups { Groups }
import ./puzzle { Mistake, Puzzle, View }
import ./world_set { WorldSet }
import ./worlds { Worlds }

// A view is looked up by its text, which has one meaning throughout a puzzle.
pub type Model {
  pub readonly puzzle: Puzzle,
  pub readonly worlds: Worlds,
  groups_by_view: Map<Text, Groups>,
}

pub fn Model.new(take puzzle: Puzzle) -> Frozen<Model> {
  worlds = Worlds.new(puzzle.space, puzzle.givens)
  if worlds.count() == 0 {
    fail Mistake { line: none, message: "no world meets all the givens" }
  }

  var groups_by_view = Map<Text, Groups>()
  grouped = parallel.map(puzzle.views(), view => (view.text(), group_by(view, worlds)))
  for (text, groups) in take grouped { groups_by_view[text] = groups }
  Frozen.of(Model { puzzle, worlds, groups_by_view })
}

pub fn Model.all_worlds(self) -> Frozen<WorldSet> { Frozen.of(WorldSet.full(@worlds.count())) }

pub fn Model.groups(self, view: View) -> read Groups {
  @groups_by_view.get(view.text()) else panic("the view isn't in this puzzle")
}

pub fn Model.groups_of(self, character: Size) -> read Groups {
  @groups(@puzzle.characters[character].sees)
}

// Two worlds are in the same one of these groups if they give the reader the same answer.
pub fn Model.answers(self) -> read Groups { @groups(@puzzle.question) }

fn group_by(view: View, worlds: Worlds) -> Groups {
  var groups = Groups.single(worlds.count())
  for part in view.parts { groups.split(worlds.values(part)) }
  groups
}
