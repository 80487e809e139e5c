// All that's worked out before anyone speaks: the possible worlds, and how each view groups them.
import parallel
import ./algebra
import ./grid { Grid }
import ./groups { Groups }
import ./labels { Labels }
import ./puzzle { Mistake, Puzzle, View }
import ./steps { Plan }
import ./world_set { WorldSet }
import ./worlds { Worlds }

// A view is looked up by its text, which has one meaning throughout a puzzle.
pub type Model {
  pub readonly puzzle: Puzzle,
  pub readonly worlds: Worlds,
  groups_by_view: Map<Text, Groups>,
  decisive: Set<(Size, Text)>,  // Each view that would tell a character which world is real.
}

pub fn Model.new(take puzzle: Puzzle) -> Frozen<Model> {
  var decisive = Set<(Size, Text)>()
  var needed = Set.of(puzzle.characters.map(who => who.sees.text()) + [puzzle.question.text()])
  for (character, view) in puzzle.inquiries() {
    clues = puzzle.characters[character].sees.terms() + view.terms()
    if algebra.fix_every_variable(clues, puzzle.space) {
      decisive.add((character, view.text()))
    } else {
      needed.add(view.text())
    }
  }

  // A view that might fail is always labeled, since that's what finds its mistake.
  views = puzzle.views()
  to_label = views.filter(view => {
    view.terms().any(term => algebra.can_fail(term, puzzle.space))
      or (needed.has(view.text()) and not algebra.fix_every_variable(view.terms(), puzzle.space))
  })

  worlds = Worlds.new(puzzle.space, puzzle.givens, min_worlds_for_rows(puzzle, to_label))
  if worlds.all.is_empty() {
    fail Mistake { line: none, message: "no world meets all the givens" }
  }

  var groups_by_view = Map.of(needed.keys(), text => (text, Groups.separate))
  labeled = parallel.map(to_label, view => (view.text(), Labels.of(view, worlds)))
  for (text, labels) in take labeled { groups_by_view[text] = :labeled(labels) }
  Frozen.of(Model { puzzle, worlds, groups_by_view, decisive })
}

// Returns how many worlds it takes for rows to suit this puzzle, or none if they never would. They
// need every view to rise by steps, and formulas that can't fail even in impossible worlds.
fn min_worlds_for_rows(puzzle: Puzzle, views: [View]) -> Int? {
  grid = try Grid.of(puzzle.space)
  if puzzle.conditions().any(term => algebra.can_fail(term, puzzle.space)) { return none }

  var most = 0
  for view in views {
    most = max(most, (try Plan.of(view.terms(), grid, puzzle.space)).min_worlds)
  }

  most
}

pub fn Model.all_worlds(self) -> Frozen<WorldSet> { @worlds.all }

fn Model.groups(self, view: View) -> read Groups {
  @groups_by_view.get(view.text()) else panic("the view isn't in this puzzle")
}

pub fn Model.groups_of(self, character: Size) -> read Groups {
  @groups(@puzzle.characters[character].sees)
}

const separate = Groups.separate

// Returns groups that match the view's, among any worlds that look the same to the character.
pub fn Model.subject(self, character: Size, view: View) -> read Groups {
  if @decisive.has((character, view.text())) { separate } else { @groups(view) }
}

// Two worlds are in the same one of these groups if they give the reader the same answer.
pub fn Model.answers(self) -> read Groups { @groups(@puzzle.question) }
