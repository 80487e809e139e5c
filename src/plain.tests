// The plain version of the solver, which the fast one is compared with. A world is a list of
// values, and a set of worlds is a list of those. There are no bits, labels, batches or caches.
import ./arithmetic
import ./measure { Measure }
import ./puzzle { Fact, Puzzle, Round, Topic, View }
import ./term { Binary, Term }

pub type World = List<Int>

pub fn value(term: Term, world: World) -> Int {
  match term {
    :constant(number) => number
    :variable(index) => world[index]
    :unary(:absolute, operand) => arithmetic.absolute(value(operand, world))
    :unary(:is_prime, operand) => Int(arithmetic.is_prime(value(operand, world)))
    :unary(:is_zero, operand) => Int(value(operand, world) == 0)
    :unary(:measure(measure, hands), operand) =>
      measured(measure, hands.cards(value(operand, world)))
    :binary(operator, left, right) => apply(operator, value(left, world), value(right, world))
    :both(left, right) => Int(value(left, world) == 1 and value(right, world) == 1)
    :either(left, right) => Int(value(left, world) == 1 or value(right, world) == 1)
  }
}

// This goes a card at a time, so it's only for cards that are far from overflowing.
fn measured(measure: Measure, cards: [Int]) -> Int {
  var found = cards[0]
  for card in cards[1..] {
    found = match measure {
      :sum => found + card
      :product => found * card
      :least => min(found, card)
      :greatest => max(found, card)
    }
  }

  found
}

fn apply(operator: Binary, a: Int, b: Int) -> Int {
  match operator {
    :add => arithmetic.add(a, b)
    :subtract => arithmetic.subtract(a, b)
    :multiply => arithmetic.multiply(a, b)
    :divide => arithmetic.divide(a, b)
    :remainder => arithmetic.remainder(a, b)
    :least => min(a, b)
    :greatest => max(a, b)
    :gcd => arithmetic.gcd(a, b)
    :equal => Int(a == b)
    :unequal => Int(a != b)
    :less => Int(a < b)
    :at_most => Int(a <= b)
    :greater => Int(a > b)
    :at_least => Int(a >= b)
    :copies(hands) => hands.cards(a).count(card => card == b)
    :same_cards(one, other) => Int(one.cards(a).sorted() == other.cards(b).sorted())
  }
}

pub fn seen(view: View, world: World) -> List<Int> {
  view.parts.map(part => value(part.term, world))
}

// Returns the worlds that the setup allows, in the order of their codes.
pub fn worlds_of(puzzle: Puzzle) -> List<World> {
  codes = puzzle.space.codes_in(0, puzzle.space.code_count)
  columns = List.filled_by(puzzle.hidden.parts.size, index => puzzle.space.values(index, codes))
  all = List.filled_by(codes.size, at => columns.map(column => column[at]))
  all.filter(world => puzzle.givens.all(given => value(given.term, world) == 1))
}

pub fn play(puzzle: Puzzle, take alive: List<World>, rounds: [Round]) -> List<World> {
  for round in rounds {
    var left = copy alive
    for statement in round.statements {
      fitting = Set.of(
        if statement.speaker is some(speaker) {
          where_known(puzzle, speaker, :that(copy statement.fact), alive)
        } else {
          where_true(puzzle, statement.fact, alive, alive)
        }
      )

      left.retain(world => fitting.has(world))
    }

    alive = left
  }

  alive
}

// Returns the different answers, in the order of their first worlds.
pub fn answers(puzzle: Puzzle, alive: [World]) -> List<List<Int>> {
  Set.of(alive.map(world => seen(puzzle.question, world))).keys()
}

fn where_true(puzzle: Puzzle, fact: Fact, among: [World], alive: [World]) -> List<World> {
  match fact {
    :plain(condition) => among.filter(world => value(condition.term, world) == 1)
    :negation(inner) => without(among, where_true(puzzle, inner, among, alive))
    :both(left, right) => where_true(puzzle, right, where_true(puzzle, left, among, alive), alive)
    :either(left, right) => {
      open = without(among, where_true(puzzle, left, among, alive))
      without(among, without(open, where_true(puzzle, right, open, alive)))
    }
    :knows(character, subject) => {
      known = Set.of(where_known(puzzle, character, subject.topic, alive))
      among.filter(world => known.has(world))
    }
  }
}

fn where_known(puzzle: Puzzle, character: Size, topic: Topic, alive: [World]) -> List<World> {
  groups = alive.group_by(world => seen(puzzle.characters[character].sees, world)).values()
  knowing = match topic {
    :that(fact) | :whether(fact) => {
      holds = Set.of(where_true(puzzle, fact, alive, alive))
      groups.filter(group => {
        count = group.count(world => holds.has(world))
        count == group.size or (count == 0 and topic is :whether(_))
      })
    }
    :value_of(view) => {
      groups.filter(group => group.all(world => seen(view, world) == seen(view, group[0])))
    }
  }

  knowing.flatten()
}

fn without(worlds: [World], others: [World]) -> List<World> {
  dropped = Set.of(others)
  worlds.filter(world => not dropped.has(world))
}
