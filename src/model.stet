// All that's worked out before anyone speaks: the possible worlds, and how each view groups them.
import parallel
import ./algebra { tell_assignments_apart }
import ./estimate
import ./grid { Grid }
import ./groups { Groups }
import ./labels { Labels }
import ./memory { Budget }
import ./puzzle { Mistake, Puzzle, View }
import ./space { Space }
import ./steps { Plan }
import ./term { Term }
import ./world_set { WorldSet }
import ./worlds { Worlds, world_is_its_code, worlds_differ }

// A view is looked up by its terms.
pub type Model {
  pub readonly puzzle: Puzzle,
  pub readonly worlds: Worlds,
  pub readonly spare: Budget,  // The memory that's left once the model has its own.
  groups_by_view: Map<List<Term>, Groups>,
  decisive: Set<List<Term>>,  // A character's view and another, if they say which world is real.
}
  claim identical(@worlds.space, @puzzle.space) and @worlds.are_those_allowed_by(@puzzle.givens)
  claim every terms, groups in @groups_by_view { are_groups_for(groups, terms, @worlds) }
  claim every clues in @decisive { are_decisive(clues, @worlds.space) }

spec fn are_groups_for(groups: Groups, terms: [Term], worlds: Worlds) -> Bool {
  opaque
  groups.are_for(terms, worlds)
}

spec fn are_decisive(clues: [Term], space: Space) -> Bool {
  opaque
  tell_assignments_apart(clues, space)
}

// Refuses a puzzle unless there's room for the model, and to play the dialogue.
pub fn Model.new(take puzzle: Puzzle, budget: Budget = Budget.new()) -> Frozen<Model> {
  claim if succeeds { identical(result.puzzle, puzzle) }

  var decisive = Set<List<Term>>()
  var needed = Set.of(puzzle.characters.map(who => who.sees.text()) + [puzzle.question.text()])
  for (character, view) in puzzle.inquiries() {
    invariant every known in decisive { are_decisive(known, puzzle.space) }

    clues = puzzle.characters[character].sees.terms() + view.terms()
    if algebra.fix_every_variable(clues, puzzle.space) {
      decisive.add(clues)
    } else {
      needed.add(view.text())
    }
  }

  views = puzzle.views().filter(view => needed.has(view.text()) or can_fail(view, puzzle.space))
  to_label = views.filter(view => needs_labels(view, puzzle.space))
  var spare = copy budget
  spare.spend(puzzle.deck_bytes)
  worlds = Worlds.new(puzzle.space, puzzle.givens, min_worlds_for_rows(puzzle, to_label), spare)
  if worlds.all.is_empty() {
    fail Mistake { line: none, message: "no world meets all the givens" }
  }

  spare.spend(estimate.setup(worlds, to_label))
  groups_by_view = groups_by_terms(views, worlds)
  model = Frozen.of(Model { puzzle, worlds, spare, groups_by_view, decisive })
  spare.need(estimate.solution(model))
  model
}

fn can_fail(view: View, space: Space) -> Bool {
  view.parts.any(part => algebra.can_fail(part.term, space))
}

// A view that might fail is always labeled, since that's what finds its mistake.
fn needs_labels(view: View, space: Space) -> Bool {
  claim result or are_decisive(view.shown(), space)

  can_fail(view, space) or not algebra.fix_every_variable(view.terms(), space)
}

fn groups_by_terms(views: [View], worlds: Worlds) -> Map<List<Term>, Groups> {
  claim if succeeds {
    every terms, groups in result { are_groups_for(groups, terms, worlds) }
  }

  found = parallel.filled_by(views.size, at => try_to_group(views[at], worlds))
  var by_view = Map<List<Term>, Groups>()
  for at, attempt in take found {
    match take attempt {
      :grouped(own) => by_view[views[at].terms()] = own
      :failed(mistake) => fail mistake
    }
  }

  by_view
}

// A proof can only follow the parallel passes if they don't fail.
type Attempt = grouped(Groups) | failed(Mistake)

spec fn Attempt.is_for(self, view: View, worlds: Worlds) -> Bool {
  opaque
  if self is :grouped(groups) { are_groups_for(groups, view.shown(), worlds) } else { true }
}

fn try_to_group(view: View, worlds: Worlds) -> Attempt {
  claim result.is_for(view, worlds)

  groups = group(view, worlds) catch mistake { return :failed(mistake) }
  :grouped(groups)
}

fn group(view: View, worlds: Worlds) -> Groups {
  claim if succeeds { are_groups_for(result, view.shown(), worlds) }

  if needs_labels(view, worlds.space) { return :labeled(Labels.of(view, worlds)) }
  proof clues_separate_worlds(view.shown(), worlds)
  :separate
}

proof fn clues_separate_worlds(clues: [Term], worlds: Worlds) {
  require are_decisive(clues, worlds.space)
  claim every one: Int {
    every other: Int {
      if worlds.all.contains(one) and worlds.all.contains(other) {
        worlds.look_same(clues, one, other) == (one == other)
      }
    }
  } by {
    world_is_its_code(worlds, one)
    world_is_its_code(worlds, other)
    if one != other { worlds_differ(worlds, one, other) }
  }
}

// Returns how many worlds it takes for rows to suit this puzzle, or none if they never would. They
// need every view to rise by steps, and formulas that can't fail even in impossible worlds.
fn min_worlds_for_rows(puzzle: Puzzle, views: [View]) -> Int? {
  grid = try Grid.of(puzzle.space)
  if puzzle.conditions().any(term => algebra.can_fail(term, puzzle.space)) { return none }
  if views.any(view => can_fail(view, puzzle.space)) { return none }

  var most = 0
  for view in views {
    most = max(most, (try Plan.of(view.terms(), grid, puzzle.space)).min_worlds)
  }

  most
}

pub fn Model.all_worlds(self) -> Frozen<WorldSet> { @worlds.all }

fn Model.groups(self, terms: List<Term>) -> read Groups {
  from self
  claim result.are_for(terms, @worlds)

  @groups_by_view.get(terms) else panic("the view isn't in this puzzle")
}

// What a character sees.
pub spec fn Model.sight(self, character: Int) -> [Term] {
  opaque
  if 0 <= character < @puzzle.characters.size {
    @puzzle.characters[character].sees.shown()
  } else {
    []
  }
}

pub fn Model.groups_of(self, character: Size) -> read Groups {
  // Two worlds share a group just if they look the same to the character.
  claim result.are_for(@sight(character), @worlds)

  @groups(@puzzle.characters[character].sees.terms())
}

const separate = Groups.separate

// Returns groups that match those of the terms, among any worlds that look the same to the
// character.
pub fn Model.subject(self, character: Size, terms: List<Term>) -> read Groups {
  claim @is_subject(result, character, terms)

  clues = @puzzle.characters[character].sees.terms() + terms
  if not @decisive.has(clues) { return @groups(terms) }
  proof clues_separate_worlds(clues, @worlds)

  separate
}

pub spec fn Model.is_subject(self, groups: Groups, character: Int, terms: [Term]) -> Bool {
  groups.aspect().suits(@worlds.all.value) and every one: Int {
    every other: Int {
      if @worlds.all.contains(one)
          and @worlds.all.contains(other)
          and @worlds.look_same(@sight(character), one, other) {
        (groups.aspect().of(one) == groups.aspect().of(other))
          == @worlds.look_same(terms, one, other)
      }
    }
  }
}

// Two worlds are in the same one of these groups if they give the reader the same answer.
pub fn Model.answers(self) -> read Groups {
  claim result.are_for(@puzzle.question.shown(), @worlds)

  @groups(@puzzle.question.terms())
}
