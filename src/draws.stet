// Reads a `choose`, `deal` or `pick` line, and adds its variables to the puzzle.
import ./deal { Deal }
import ./estimate
import ./hands { HandSize, max_hand_size }
import ./holding { Holding }
import ./line { Line }
import ./memory { Budget }
import ./misreading
import ./naming { add_variable, word_number }
import ./puzzle { Draw, Kind, Method, Name, Puzzle }
import ./space { Deck, SetupError, Space, max_codes }
import ./written_deck { Card, WrittenDeck, read_card }

// One more different card would make more pairs than can be numbered, and more of any larger hand.
const max_cards_for_hands = 92_682

// Reads what follows the method's keyword.
pub fn read_draw(edit puzzle: Puzzle, edit line: Line, method: Method, budget: Budget) {
  var names = List<Name>()
  while names.is_empty() or line.eat(",") { names.push(read_name(edit line, method)) }
  line.need_name("from")

  start = line.mark()
  if method is :pick {
    read_rows(edit puzzle, edit line, names.map(name => name.text))
  } else if names.any(name => (name.hand_size else 1) > 1) {
    read_hands(edit puzzle, edit line, names, budget)
  } else {
    (deck, kind) = read_deck(edit puzzle, edit line, method, names.size, budget)
    if method is :deal {
      puzzle.space.deal(names.size, deck)
    } else {
      puzzle.space.choose(names.size, deck)
    }

    hand = Kind.hand(Holding.of_one(kind is :word))
    for name in names {
      add_variable(edit puzzle, line, name.text, if name.hand_size is none { kind } else { hand })
    }
  }

  puzzle.draws.push(Draw { method, names, options: line.text_since(start) })
}

fn read_name(edit line: Line, method: Method) -> Name {
  text = line.name("a name")
  if not line.eat("[") { return Name { text, hand_size: none } }
  if method is not :deal { fail line.mistake("only `deal` can give a name a hand") }

  number = line.eat_number() else fail line.expected("the number of cards")
  size = HandSize.of(number) else fail line.mistake("a hand has from 1 to {max_hand_size} cards")
  line.need("]")
  Name { text, hand_size: size }
}

// Reads the deck of a deal in which some name takes more than one card.
fn read_hands(edit puzzle: Puzzle, edit line: Line, names: [Name], budget: Budget) {
  written = WrittenDeck.read(edit line)
  sizes: List<HandSize> = names.map(name => name.hand_size else 1)

  // Fail as the deal would, before anything is written out.
  distinct = written.distinct_count
  if sizes.sum(size => Int(size)) > written.card_count { fail SetupError.too_few_cards }

  if distinct > max_cards_for_hands
      or deal.count_of(written.copies(), sizes) > max_codes / puzzle.space.code_count {
    fail SetupError.too_many_worlds
  }

  for size in Set.of(sizes) { puzzle.deck_bytes += estimate.hands(distinct, size) }
  (values, kind) = write_out(edit puzzle, line, written, budget)
  var deck = Map<Int, Int>()
  for value in values { deck.increment(value) }

  dealt = Frozen.of(Deal.new(deck, sizes))
  puzzle.space.deal_hands(dealt)
  for at, name in names {
    hand = Kind.hand(Holding.of(dealt.hands_of(at), kind is :word))
    add_variable(edit puzzle, line, name.text, if name.hand_size is none { kind } else { hand })
  }
}

// Reads the deck from which `count` cards are drawn.
fn read_deck(
  edit puzzle: Puzzle,
  edit line: Line,
  method: Method,
  count: Size,
  budget: Budget,
) -> (Deck, Kind) {
  written = WrittenDeck.read(edit line)
  if written.as_run() is some(run) { return (run, :number) }

  rehearse_draw(puzzle.space, method, count, written)
  (values, kind) = write_out(edit puzzle, line, written, budget)
  (:listed(values), kind)
}

// Returns each card's value, if there's room for them.
fn write_out(
  edit puzzle: Puzzle,
  line: Line,
  written: WrittenDeck,
  budget: Budget,
) -> (List<Int>, Kind) {
  puzzle.deck_bytes += estimate.deck(written.card_count, written.has_words())
  budget.need(puzzle.deck_bytes)

  values_of(edit puzzle, line, written.cards())
}

// Fails as the draw would, but with a run in place of its cards, so that none is written out.
fn rehearse_draw(space: Space, method: Method, count: Size, written: WrittenDeck) {
  var stand_in = Space.new()
  stand_in.choose(1, :run(0, space.code_count))
  (total, distinct) = (written.card_count, written.distinct_count)
  if method is :deal and count > total { fail SetupError.too_few_cards }
  if method is :deal and distinct == total {
    stand_in.deal(count, :run(0, distinct))
  } else {
    stand_in.choose(count, :run(0, distinct))
  }
}

fn read_rows(edit puzzle: Puzzle, edit line: Line, names: [Text]) {
  var written = List<List<Card>>()
  while written.is_empty() or line.eat(",") { written.push(read_row(edit line, names.size)) }

  var rows = written.map(_ => List<Int>())
  for column, name in names {
    (values, kind) = values_of(edit puzzle, line, written.map(row => row[column]))
    for row, value in values { rows[row].push(value) }
    add_variable(edit puzzle, line, name, kind)
  }

  puzzle.space.pick(rows)
}

// Values that touch are a mistake, or else the score 2-1 would be read as 2 and -1.
fn read_row(edit line: Line, count: Size) -> List<Card> {
  start = line.mark()
  List.filled_by(count, column => {
    if column == 0 or line.is_at_space() { return read_card(edit line) }

    own_start = line.mark()
    _ = read_card(edit line)
    fail line.mistake(
      misreading.advice_on_touching(line.text_since(start), line.text_since(own_start))
    )
  })
}

// If any of the cards is a word, they all count as words.
fn values_of(edit puzzle: Puzzle, line: Line, cards: [Card]) -> (List<Int>, Kind) {
  kind: Kind = if cards.any(card => card is :word(_)) { :word } else { :number }
  values = cards.map(card => match card {
    :number(number) if kind is :number => number
    :number(number) => word_number(edit puzzle, line, "{number}")
    :word(word) => word_number(edit puzzle, line, word)
  })

  (values, kind)
}
