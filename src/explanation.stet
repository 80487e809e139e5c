// Explains why a round rules out a world, by following one chain of "what if" down to its end.
import ./agenda { conveyed_by }
import ./judge { Judge }
import ./puzzle { Fact, Round, Subject }
import ./wording { counted, headed, values_of }
import ./world_set { WorldSet }

pub fn why_ruled_out(edit judge: Judge, round: Round, world: Int) -> List<Text> {
  proved require judge.survivors.contains(world)
  proved require any statement in round.statements {
    not judge.scene().can_be_said(statement, world)
  }

  claim judge.is_at_moment_of(old judge)

  for statement in round.statements {
    fact = conveyed_by(statement)
    if not is_true(edit judge, fact, world) {
      heading = "For example, it can't be that {describe(judge, world)}:"
      return headed(heading, reasons(edit judge, fact, world))
    }
  }

  panic("the world survives this round")
}

// Says why the fact is true in this world, or why it's false.
fn reasons(edit judge: Judge, fact: Fact, world: Int) -> List<Text> {
  proved require judge.survivors.contains(world)
  claim judge.is_at_moment_of(old judge)

  match fact {
    :plain(condition) => ["\"{condition.text}\" would be {is_true(edit judge, fact, world)}."]
    :negation(inner) => reasons(edit judge, inner, world)
    :both(left, right) | :either(left, right) => {
      // One false half settles an `and`, and one true half settles an `or`.
      settling = fact is :either(_, _)
      if is_true(edit judge, left, world) == settling { return reasons(edit judge, left, world) }
      if is_true(edit judge, right, world) == settling { return reasons(edit judge, right, world) }
      reasons(edit judge, left, world) + reasons(edit judge, right, world)
    }
    :knows(character, subject) => reasons_for_knowing(edit judge, character, subject, world)
  }
}

fn reasons_for_knowing(
  edit judge: Judge,
  character: Size,
  subject: Subject,
  world: Int,
) -> List<Text> {
  proved require judge.survivors.contains(world)
  claim judge.is_at_moment_of(old judge)

  model = judge.model
  who = model.puzzle.characters[character]
  alike = model.groups_of(character).group_of(world, judge.survivors)
  sight = "{who.name} would see {values_of(model, who.sees, world)}"
  fits = if alike.count() == 1 {
    "which fits only that world"
  } else {
    "which fits {counted(alike.count(), "world")}"
  }

  match subject.topic {
    :value_of(view) => {
      values = model.subject(character, view.terms())
      if alike.first_where(other => not values.look_same(other, world)) is some(rival) {
        return ["{sight}, and couldn't rule out {describe(judge, rival)}."]
      }

      ["{sight}, {fits}, and would know that {values_of(model, view, world)}."]
    }
    :that(fact) | :whether(fact) => {
      holds = judge.where_true(fact, alike)
      truth = holds.has(world)
      if not truth and subject.topic is :that(_) { return reasons(edit judge, fact, world) }
      if alike.first_where(other => holds.has(other) != truth) is some(rival) {
        heading = "{sight}, and couldn't rule out {describe(judge, rival)}, where:"
        return headed(heading, reasons(edit judge, fact, rival))
      }

      words = subject.text.trim_prefix("that").trim_prefix("whether").trim()
      ["{sight}, {fits}, and would know that \"{words}\" is {truth}."]
    }
  }
}

fn is_true(edit judge: Judge, fact: Fact, world: Int) -> Bool {
  proved require judge.survivors.contains(world)
  claim judge.is_at_moment_of(old judge)
  claim if succeeds { result == judge.scene().is_true(fact, world) }

  judge.where_true(fact, WorldSet.single(world)).has(world)
}

fn describe(judge: Judge, world: Int) -> Text {
  values_of(judge.model, judge.model.puzzle.hidden, world)
}
