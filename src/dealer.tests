// Generates puzzles with hands, and solves them from README.md's words alone. A hand is a list of
// cards, and a formula is its text and its value in each world. No hand is ever numbered.
import sim
import ./helpers { describe_survivors }
import ./search { Settings }
import ./setter
import ./wording { values_of }

// Each name's cards, or its one card.
type World = List<List<Int>>

// A number or a condition is a list of one value, and a hand's cards are sorted.
data Column { text: Text, values: List<List<Int>> }

data Table { source: Text, worlds: List<World>, sights: List<Column> = [] }

// The hands are a, b and d. The card c is dealt between a and b, and z may give the worlds rows.
const names: List<Text> = ["a", "c", "b", "d", "z"]
const hand_names = [0, 2, 3]

const decks: List<List<Int>> = [
  [1, 2, 3, 4, 5, 6],
  [4, -1, 0, 2, 3, 1],
  [2, 1, 2, 3, 1, 2],
  [1, 1, 1, 0, 0, 0],
]

// Returns each way to take cards of a deck for hands of these sizes. A card is its first position.
fn deals(places: [Int], sizes: [Int]) -> List<World> {
  if sizes.is_empty() { return [[]] }
  var found = Set<World>()
  for mask in 0..1 << places.size {
    var hand = List<Int>(), rest = List<Int>()
    for at, place in places {
      if (mask >> at) & 1 == 1 { hand.push(place) } else { rest.push(place) }
    }

    if hand.size != sizes[0] { continue }
    for later in deals(rest, sizes[1..]) { found.add([hand.sorted()] + later) }
  }

  found.keys().sorted()
}

fn dealt_from(deck: [Int], sizes: [Int]) -> List<World> {
  places = deck.map(card => Int(deck.find(card) else panic("it's in the deck")))
  deals(places, sizes).map(world => world.map(hand => hand.map(place => deck[place])))
}

fn listed(cards: [Int]) -> Text { cards.map(card => "{card}").join(", ") }

fn Table.new() -> Table {
  (deck, other) = (sim.one_of(decks), copy sim.one_of(decks)[..4])
  (size, second) = sim.one_of([(2, 2), (3, 2), (1, 2), (2, 1), (1, 1)])
  width = sim.one_of([1, 1, 8])
  var worlds = List<World>()
  for first in dealt_from(deck, [size, 1, second]) {
    for middle in dealt_from(other, [size]) {
      for z in 1..=width { worlds.push(first + middle + [List.filled(1, z)]) }
    }
  }

  source = """
    deal a[{size}], c, b[{second}] from {listed(deck)}
    deal d[{size}] from {listed(other)}
    choose z from 1..{width}

    """
  Table { source, worlds }
}

fn Table.variable(self, at: Int) -> Column {
  Column { text: names[at], values: @worlds.map(world => world[at].sorted()) }
}

fn Table.any_hand(self) -> Column { @variable(sim.one_of(hand_names)) }

fn combined(text: Str, one: Column, other: Column, rule: fn([Int], [Int]) -> Int) -> Column {
  values =
    List.filled_by(one.values.size, at => List.filled(1, rule(one.values[at], other.values[at])))
  Column { text, values }
}

fn Table.any_card(self) -> Column {
  if Sim.below(2) == 0 { return @variable(sim.one_of([1, 4])) }
  card = Sim.below(5)
  Column { text: "{card}", values: @worlds.map(_ => List.filled(1, card)) }
}

fn Table.any_number(self) -> Column {
  (hand, card) = (@any_hand(), @any_card())
  if Sim.below(4) == 0 {
    return combined(
      "copies({hand.text}, {card.text})",
      hand,
      card,
      (cards, own) => cards.count(each => each == own[0]),
    )
  }

  other = if Sim.below(2) == 0 { card } else { @any_hand() }
  function = sim.one_of(["sum", "product", "min", "max"])
  combined("{function}({hand.text}, {other.text})", hand, other, (first, second) => {
    all = (first + second).sorted()
    var product = 1
    for each in all { product *= each }
    match function {
      "sum" => all.sum()
      "product" => product
      "min" => all[0]
      else => all[all.size - 1]
    }
  })
}

fn Table.any_condition(self) -> Column {
  (hand, card) = (@any_hand(), @any_card())
  match Sim.below(4) {
    0 => combined("{hand.text} has {card.text}", hand, card, (cards, own) => Int(cards.has(own[0])))
    1 => {
      number = @any_number()
      combined("{number.text} > {card.text}", number, card, (one, other) => Int(one[0] > other[0]))
    }
    2 => {
      cards = List.filled_by(hand.values[0].size, _ => Sim.below(4))
      combined(
        "{hand.text} != \{{listed(cards)}}",
        hand,
        hand,
        (own, _) => Int(own != cards.sorted()),
      )
    }
    else => {
      other =
        @variable(sim.one_of(hand_names.filter(at => @worlds[0][at].size == hand.values[0].size)))
      combined("{hand.text} = {other.text}", hand, other, (one, second) => Int(one == second))
    }
  }
}

fn Table.any_values(self) -> Column {
  parts = List.filled_by(1 + Sim.below(2), _ => if Sim.below(3) == 0 {
    @any_number()
  } else {
    @variable(Sim.below(5))
  })

  Column {
    text: parts.map(part => part.text).join(", "),
    values: List.filled_by(@worlds.size, at => parts.flat_map(part => copy part.values[at])),
  }
}

// Returns the living worlds in which the value is the same in all that look the same.
fn knowing(sight: Column, subject: Column, alive: [Int]) -> List<Int> {
  groups = alive.group_by(at => copy sight.values[at]).values()
  groups
    .filter(group => group.all(at => subject.values[at] == subject.values[group[0]]))
    .flatten()
    .sorted()
}

// Returns a statement, and the worlds that it leaves.
fn Table.any_statement(self, alive: [Int]) -> (Text, List<Int>) {
  if Sim.below(3) == 0 {
    condition = @any_condition()
    return ("narrator: {condition.text}\n", alive.filter(at => condition.values[at] == [1]))
  }

  speaker = Sim.below(@sights.size)
  (opening, subject) = if Sim.below(2) == 0 {
    ("whether ", @any_condition())
  } else {
    ("", @any_values())
  }

  known = knowing(@sights[speaker], subject, alive)
  if Sim.below(2) == 0 {
    return ("P{speaker}: I know {opening}{subject.text}\n", known)
  }

  sure = Set.of(known)
  ("P{speaker}: I don't know {opening}{subject.text}\n", alive.filter(at => not sure.has(at)))
}

fn Table.add_characters(edit self) {
  for speaker in 0..2 {
    sight = @any_values()
    @source.add("P{speaker} sees {sight.text}\n")
    @sights.push(sight)
  }
}

fn printed(world: World) -> Text {
  List
    .filled_by(names.size, at => if hand_names.has(at) {
      "{names[at]} = \{{listed(world[at])}}"
    } else {
      "{names[at]} = {world[at][0]}"
    })
    .join(", ")
}

test "a dialogue about hands leaves the plain dealer's worlds, in their order" (_run: u64) {
  set_time_limit(120s)
  var game = Table.new()
  given = game.any_condition()
  var alive = List.filled_by(game.worlds.size, at => at)
  if given.values.has([1]) and Sim.below(2) == 0 {
    game.source.add("given {given.text}\n")
    alive.retain(at => given.values[at] == [1])
  }

  game.add_characters()
  game.source.add("ask a\n")
  for _ in 0..4 {
    (statement, left) = game.any_statement(alive)
    trace(game.source + statement)
    found = describe_survivors(game.source + statement, (model, world) => {
      values_of(model, model.puzzle.hidden, world)
    })

    expect found == left.map(at => printed(game.worlds[at]))
    if not left.is_empty() {
      game.source.add(statement)
      alive = left
    }
  }
}

test "a puzzle that's generated with hands leaves the plain dealer one answer" (_run: u64) {
  set_time_limit(120s)
  var game = Table.new()
  game.add_characters()
  (question, wondered) = (game.any_hand(), game.any_condition())
  game.source.add("P1 wonders whether {wondered.text}\nask {question.text}\n")
  trace(game.source)
  drafted = setter.generate(game.source, Settings {
    tries: 200,
    depth: 1,
  }) catch setter.NoPuzzle(_) {
    return
  }

  var alive = List.filled_by(game.worlds.size, at => at)
  for round in drafted.source[game.source.size..].replace("\nmeanwhile ", ";").trim().lines() {
    var left = copy alive
    for line in round.split(';') {
      (speaker, subject) = if line.starts_with("P0") { (0, question) } else { (1, wondered) }
      sure = Set.of(knowing(game.sights[speaker], subject, alive))
      left.retain(at => sure.has(at) != line.contains("don't"))
    }

    alive = left
  }

  expect Set.of(alive.map(at => copy question.values[at])).size == 1
}
