// Breaks statements into numbered items, so that a judge works out each one only once.
//
// All knowledge comes down to doubt. Someone is in doubt about a fact or a value where it isn't the
// same throughout their group. They know a fact where it's true and they're in no doubt about it,
// so one sweep settles "knows that", "knows that not" and "knows whether".
import ./puzzle { Fact, Formula, Round, Statement, Subject }
import ./scene { Scene }
import ./term { Term }
import ./world_set { WorldSet }

part proofs/agenda

// Something that's true or false in each surviving world. It only refers to earlier items.
pub type Item =
  | condition(Formula, guard: List<Literal>)  // It's false, and not evaluated, outside the guard.
  | conjunction(List<Literal>)
  | doubts_whether(character: Size, item: Size)
  | doubts_which(character: Size, List<Term>)  // It has no text or line, so rounds can share it.

// Says that an item is true, or that it's false. A list of these means all of them.
pub data Literal { item: Size, is_true: Bool }

pub type Agenda { pub readonly items: List<Item> = [], numbers: Map<Item, Size> = Map() }
  claim every item, number in @numbers { number < @items.size and @items[number] == item }
  claim every number in 0..@items.size { @items[number].refers_below(number) }
  claim every method { begins_with(@items, old @items) }

pub fn Agenda.new() -> Agenda { Agenda {} }

// Returns what has to hold for every statement of the round to be made.
pub fn Agenda.add_round(edit self, round: Round) -> List<Literal> {
  claim every reading: Reading {
    every world: Int {
      if reading.covers(self, world) {
        reading.meets_all(result, world)
          == every statement in round.statements { reading.scene.can_be_said(statement, world) }
      }
    }
  }

  var literals = List<Literal>()
  for statement in round.statements { literals.append(@add_fact(conveyed_by(statement), [])) }

  literals
}

// Whether the literals are all met just where the fact is true, in the survivors that meet `guard`.
pub spec fn Agenda.expresses(self, literals: [Literal], fact: Fact, guard: [Literal]) -> Bool {
  are_below(literals, @items.size) and every reading: Reading {
    every world: Int {
      if reading.covers(self, world) and reading.meets_all(guard, world) {
        reading.meets_all(literals, world) == reading.scene.is_true(fact, world)
      }
    }
  }
}

pub fn Agenda.add_fact(edit self, fact: Fact, guard: [Literal]) -> List<Literal> {
  proved require are_below(guard, @items.size)
  claim @expresses(result, fact, guard)

  match fact {
    :plain(formula) => [@add(:condition(formula, copy guard))]
    :negation(inner) => [@add_joined(inner, guard).denied()]
    :both(left, right) => {
      first = @add_joined(left, guard)
      [first] + @add_fact(right, guard + [first])
    }
    :either(left, right) => {
      not_first = @add_joined(left, guard).denied()
      not_second = @add_joined(right, guard + [not_first]).denied()
      [@add(:conjunction([not_first, not_second])).denied()]
    }
    :knows(character, subject) => @add_knowledge(character, subject)
  }
}

fn Agenda.add_knowledge(edit self, character: Size, subject: Subject) -> List<Literal> {
  claim @expresses(result, :knows(character, subject), [])

  prove every scene: Scene {
    every world: Int {
      scene.is_rival(world, world, character) == scene.survivors.contains(world)
    }
  }

  match subject.topic {
    :that(fact) | :whether(fact) => {
      holds = @add_joined(fact, [])
      is_sure = @add(:doubts_whether(character, holds.item)).denied()
      if subject.topic is :that(_) { [holds, is_sure] } else { [is_sure] }
    }
    :value_of(view) => [@add(:doubts_which(character, view.terms())).denied()]
  }
}

fn Agenda.add_joined(edit self, fact: Fact, guard: [Literal]) -> Literal {
  proved require are_below(guard, @items.size)
  claim @expresses([result], fact, guard)

  literals = @add_fact(fact, guard)
  if literals is [only] { only } else { @add(:conjunction(literals)) }
}

fn Agenda.add(edit self, take item: Item) -> Literal {
  proved require item.refers_below(@items.size)
  claim result.is_true and result.item < @items.size and @items[result.item] == item

  number = @numbers.get_or_insert(item, @items.size)
  if number == @items.size { @items.push(item) }
  Literal { item: number, is_true: true }
}

// Whether an item that's false in a world stays so, however many others are ruled out.
pub fn Agenda.is_lasting(self, item: Size) -> Bool {
  match @items[item] {
    :condition(_, guard) => guard.is_empty()
    :conjunction(_) => false
    :doubts_whether(_, inner) => @items[inner] is :condition(_, [])
    :doubts_which(_, _) => true
  }
}

fn Literal.denied(self) -> Literal { Literal { ..self, is_true: not @is_true } }

// Characters only say what they know, so their listeners learn that they knew it.
pub fn conveyed_by(statement: Statement) -> Fact {
  claim every scene: Scene {
    every world: Int {
      if scene.survivors.contains(world) {
        scene.is_true(result, world) == scene.can_be_said(statement, world)
      }
    }
  }

  if statement.speaker is some(speaker) and not is_about_own_mind(statement.fact, speaker) {
    :knows(speaker, Subject { topic: :that(statement.fact), text: "that {statement.text}" })
  } else {
    statement.fact
  }
}

// Everyone knows what they do and don't know, so such a fact is known wherever it's true.
fn is_about_own_mind(fact: Fact, speaker: Size) -> Bool {
  claim if result { is_evident(fact, speaker) }

  proof if fact is :knows(who, _) { knowing_is_evident(fact, who) }
  match fact {
    :plain(_) => false
    :negation(inner) => is_about_own_mind(inner, speaker)
    :both(left, right) | :either(left, right) => {
      is_about_own_mind(left, speaker) and is_about_own_mind(right, speaker)
    }
    :knows(character, _) => character == speaker
  }
}
