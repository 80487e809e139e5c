// Says what a dialogue means, in the words of the rules. Only claims use this.
import ./model { Model }
import ./puzzle { Fact, Formula, Round, Statement, View }
import ./world_set { WorldSet }

part proofs/scene

// A puzzle at one moment of its dialogue.
pub spec data Scene { model: Model, survivors: WorldSet }

// Whether the other world has survived, and looks the same as this one to the character.
pub spec fn Scene.is_rival(self, other: Int, world: Int, character: Int) -> Bool {
  @survivors.contains(other) and @model.worlds.look_same(@model.sight(character), world, other)
}

pub spec fn Scene.agree_on(self, view: View, one: Int, other: Int) -> Bool {
  @model.worlds.look_same(view.shown(), one, other)
}

pub spec fn Scene.is_true(self, fact: Fact, world: Int) -> Bool {
  match fact {
    :plain(condition) => condition.term.value(@model.worlds.assignment(world)) == 1
    :negation(inner) => not @is_true(inner, world)
    :both(left, right) => @is_true(left, world) and @is_true(right, world)
    :either(left, right) => @is_true(left, world) or @is_true(right, world)
    :knows(who, subject) => match subject.topic {
      :that(inner) => every other: Int {
        if @is_rival(other, world, who) { @is_true(inner, other) }
      }
      :whether(inner) => every other: Int {
        if @is_rival(other, world, who) { @is_true(inner, other) == @is_true(inner, world) }
      }
      :value_of(view) => every other: Int {
        if @is_rival(other, world, who) { @agree_on(view, world, other) }
      }
    }
  }
}

// A character can say what they know, and the narrator whatever is true.
pub spec fn Scene.can_be_said(self, statement: Statement, world: Int) -> Bool {
  who = statement.speaker else return @is_true(statement.fact, world)
  every other: Int {
    if @is_rival(other, world, who) { @is_true(statement.fact, other) }
  }
}

// Whether `left` has exactly the survivors that fit all of the round's statements. Each is judged
// in this same scene.
pub spec fn Scene.leaves(self, round: Round, left: WorldSet) -> Bool {
  opaque
  every world: Int {
    left.contains(world)
      == (@survivors.contains(world)
        and every statement in round.statements { @can_be_said(statement, world) })
  }
}

// Whether the first `count` rounds, one after another, leave exactly the worlds of `end`.
pub spec fn Scene.leads_to(self, end: WorldSet, rounds: [Round], count: Int) -> Bool {
  decreases count

  if not (0 < count <= rounds.size) {
    return every world: Int { end.contains(world) == @survivors.contains(world) }
  }

  any before: WorldSet {
    @leads_to(before, rounds, count - 1)
      and Scene { model: @model, survivors: before }.leaves(rounds[count - 1], end)
  }
}

// Whether some world has survived, and all that have give the same answer.
pub spec fn Scene.has_one_answer(self) -> Bool {
  any one: Int {
    @survivors.contains(one) and every other: Int {
      if @survivors.contains(other) { @agree_on(@model.puzzle.question, one, other) }
    }
  }
}

// Whether some survivor meets the condition.
pub spec fn Scene.allows(self, condition: Formula) -> Bool {
  any world: Int {
    @survivors.contains(world) and condition.term.value(@model.worlds.assignment(world)) == 1
  }
}

// Whether some world has survived, and the condition is true in all that have.
pub spec fn Scene.reaches(self, condition: Formula) -> Bool {
  (any world: Int { @survivors.contains(world) }) and every world: Int {
    if @survivors.contains(world) { condition.term.value(@model.worlds.assignment(world)) == 1 }
  }
}

// Whether the puzzle's whole dialogue leaves exactly these worlds.
pub spec fn is_ending(end: WorldSet, model: Model) -> Bool {
  Scene { model, survivors: model.worlds.all.value }.leads_to(
    end, model.puzzle.dialogue, model.puzzle.dialogue.size,
  )
}

// The order of a round's statements makes no difference.
pub proof fn order_is_ignored(scene: Scene, round: Round, shuffled: Round, left: WorldSet) {
  require is_permutation(round.statements, shuffled.statements)
  claim scene.leaves(round, left) == scene.leaves(shuffled, left)
}

// Nobody can say anything that's false.
pub proof fn what_is_said_is_true(scene: Scene, statement: Statement, world: Int) {
  require scene.survivors.contains(world), scene.can_be_said(statement, world)
  claim scene.is_true(statement.fact, world)
}

// A dialogue has only one ending.
pub proof fn endings_agree(model: Model, end: WorldSet, other: WorldSet) {
  require is_ending(end, model), is_ending(other, model)
  claim every world: Int { end.contains(world) == other.contains(world) }

  rounds_agree(
    Scene { model, survivors: model.worlds.all.value },
    end,
    other,
    model.puzzle.dialogue,
    model.puzzle.dialogue.size,
  )
}
