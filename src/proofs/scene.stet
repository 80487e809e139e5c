// Lemmas about where a dialogue leads.
part of scene

pub proof fn nothing_leads_to_nothing(
  start: Scene,
  end: WorldSet,
  rounds: [Round],
  played: Int,
  count: Int,
) {
  require 0 <= played <= count <= rounds.size,
    start.leads_to(end, rounds, played),
    every world: Int { not end.contains(world) }
  decreases count
  claim start.leads_to(end, rounds, count)

  if played < count {
    nothing_leads_to_nothing(start, end, rounds, played, count - 1)
  }
}

spec fn have_same_worlds(one: WorldSet, other: WorldSet) -> Bool {
  every world: Int { one.contains(world) == other.contains(world) }
}

// How the survivors are stored makes no difference.
proof fn facts_agree(model: Model, one: WorldSet, other: WorldSet, fact: Fact) {
  require have_same_worlds(one, other)
  claim every world: Int {
    Scene { model, survivors: one }.is_true(fact, world)
      == Scene { model, survivors: other }.is_true(fact, world)
  }

  match fact {
    :plain(_) => {}
    :negation(inner) => facts_agree(model, one, other, inner)
    :both(left, right) | :either(left, right) => {
      facts_agree(model, one, other, left)
      facts_agree(model, one, other, right)
    }
    :knows(_, subject) => if subject.topic is :that(inner) | :whether(inner) {
      facts_agree(model, one, other, inner)
    }
  }
}

proof fn rounds_agree(start: Scene, end: WorldSet, other: WorldSet, rounds: [Round], count: Int) {
  require start.leads_to(end, rounds, count), start.leads_to(other, rounds, count)
  decreases count
  claim have_same_worlds(end, other)

  if 0 < count <= rounds.size {
    (model, round) = (start.model, rounds[count - 1])
    prove every ours: WorldSet {
      every theirs: WorldSet {
        if start.leads_to(ours, rounds, count - 1)
            and Scene { model, survivors: ours }.leaves(round, end)
            and start.leads_to(theirs, rounds, count - 1)
            and Scene { model, survivors: theirs }.leaves(round, other) {
          have_same_worlds(end, other)
        }
      }
    } by {
      rounds_agree(start, ours, theirs, rounds, count - 1)
      prove every statement in round.statements {
        every world: Int {
          Scene { model, survivors: ours }.can_be_said(statement, world)
            == Scene { model, survivors: theirs }.can_be_said(statement, world)
        }
      } by {
        facts_agree(model, ours, theirs, statement.fact)
      }
    }
  }
}
