// Reads a puzzle's file, a line at a time. README.md describes the language.
import ./deal { Deal }
import ./estimate
import ./expression
import ./hands { HandSize, max_hand_size }
import ./holding { Holding }
import ./line { Line }
import ./memory { Budget }
import ./misreading
import ./naming { add_name, add_variable, word_number }
import ./puzzle {
  Character, Draw, Formula, Kind, Method, Mistake, Name, Puzzle, Round, Statement, View,
}
import ./source_lines { checked_lines }
import ./space { Deck, SetupError, Space, max_codes }
import ./written_deck { Card, WrittenDeck, read_card }

// A chain of operators makes a tree that's as deep as the chain is long, which would use up the
// stack.
const max_line_length = 5000

// One more different card would make more pairs than can be numbered, and more of any larger hand.
const max_cards_for_hands = 92_682

const too_deep = "this is nested too deeply"

pub fn parse(source: Str, budget: Budget = Budget.new()) -> Puzzle {
  var puzzle = Puzzle {}
  for (number, text) in checked_lines(source) {
    var line = start_line(text, number)
    read_line(edit puzzle, edit line, budget) catch failure {
      match failure {
        Mistake(mistake) => fail mistake
        SetupError(error) => fail line.mistake(describe(error))
        TooDeep(_) => fail line.mistake(too_deep)
      }
    }
  }

  if puzzle.question.parts.is_empty() {
    fail Mistake { line: none, message: "the puzzle needs an `ask` line" }
  }

  puzzle
}

// Reads a condition that isn't in the file, just as it would be read after `given`.
pub fn parse_condition(source: Str, puzzle: Puzzle) -> Formula {
  lines = checked_lines("given {source}")
  (number, text) = lines[0]
  var line = start_line(text, number)
  if lines.size > 1 { fail line.mistake("the condition has to be on one line") }

  line.need_name("given")
  condition = expression.condition(edit line, puzzle) catch TooDeep(_) {
    fail line.mistake(too_deep)
  }

  line.need_end()
  condition
}

fn start_line(text: Str, number: Int) -> Line {
  line = Line.new(text, number)
  if is_too_long(text) {
    most = max_line_length.with_commas()
    fail line.mistake("this line is too long, with more than {most} characters apart from spaces")
  }

  line
}

// The text is a whole line, with no comment. Prose and draws have no formulas, and so no limit.
pub fn is_too_long(text: Str) -> Bool {
  text.char_count() - text.count(" ") > max_line_length
    and Line.new(text, 0).peek_name() is not "title" | "story" | "choose" | "deal" | "pick"
}

// The words are what a character would say, without the name and the colon.
pub fn is_too_deep(words: Str, puzzle: Puzzle, speaker: Size) -> Bool {
  var line = Line.new(words, 0)
  _ = expression.fact(edit line, puzzle, speaker) catch failure { return failure is TooDeep(_) }
  false
}

fn describe(error: SetupError) -> Text {
  match error {
    :too_many_worlds => "there are more than {max_codes.with_commas()} worlds to number"
    :too_few_cards => "there aren't enough cards to deal"
  }
}

fn read_line(edit puzzle: Puzzle, edit line: Line, budget: Budget) {
  first = line.name("a keyword or a character's name")
  match first {
    "title" => {
      if puzzle.title is not none { fail line.mistake("the puzzle already has a title") }
      puzzle.title = line.eat_rest()
    }
    "story" => puzzle.story.push(line.eat_rest())
    "ask" => {
      if not puzzle.question.parts.is_empty() {
        fail line.mistake("the puzzle already has an `ask` line")
      }

      puzzle.question = expression.view(edit line, puzzle)
    }
    "meanwhile" => {
      speaker = line.name("a character's name")
      line.need(":")
      statement = read_statement(puzzle, edit line, speaker)
      edit round =
        puzzle.dialogue.last() else fail line.mistake("`meanwhile` needs a statement above it")
      round.statements.push(statement)
    }
    else => if line.eat(":") {
      statement = read_statement(puzzle, edit line, first)
      puzzle.dialogue.push(Round { statements: [statement] })
    } else {
      read_setup(edit puzzle, edit line, first, budget)
    }
  }

  line.need_end()
}

fn read_statement(puzzle: Puzzle, edit line: Line, name: Str) -> Statement {
  speaker: Size? = if name == "narrator" { none } else { character_named(puzzle, line, name) }
  start = line.mark()
  fact = expression.fact(edit line, puzzle, speaker)
  Statement { speaker, fact, text: line.text_since(start) }
}

fn character_named(puzzle: Puzzle, line: Line, name: Str) -> Size {
  puzzle.find_character(name) else fail line.mistake("`{name}` needs a `sees` line above")
}

// Reads something that everyone knows before anyone speaks.
fn read_setup(edit puzzle: Puzzle, edit line: Line, first: Str, budget: Budget) {
  if Method.from_name(first) is some(method) {
    read_draw(edit puzzle, edit line, method, budget)
  } else if first == "given" {
    given = expression.condition(edit line, puzzle)
    puzzle.givens.push(given)
  } else if line.eat_name("sees") {
    add_name(edit puzzle, line, first)
    sees = if line.eat_name("nothing") { View {} } else { expression.view(edit line, puzzle) }
    puzzle.characters.push(Character { name: first, sees })
  } else if line.eat_name("wonders") {
    character = character_named(puzzle, line, first)
    subject = expression.subject(edit line, puzzle)
    if subject.topic is :that(_) { fail line.mistake("write `whether` in place of `that`") }
    puzzle.characters[character].wonders.push(subject)
  } else {
    fail line.expected("`:`, `sees` or `wonders` after `{first}`")
  }

  if not puzzle.dialogue.is_empty() { fail line.mistake("this has to come before the dialogue") }
}

fn read_draw(edit puzzle: Puzzle, edit line: Line, method: Method, budget: Budget) {
  var names = List<Name>()
  while names.is_empty() or line.eat(",") { names.push(read_name(edit line, method)) }
  line.need_name("from")

  start = line.mark()
  if method is :pick {
    read_rows(edit puzzle, edit line, names.map(name => name.text))
  } else if names.any(name => (name.hand_size else 1) > 1) {
    read_hands(edit puzzle, edit line, names, budget)
  } else {
    (deck, kind) = read_deck(edit puzzle, edit line, method, names.size, budget)
    if method is :deal {
      puzzle.space.deal(names.size, deck)
    } else {
      puzzle.space.choose(names.size, deck)
    }

    hand = Kind.hand(Holding.of_one(kind is :word))
    for name in names {
      add_variable(edit puzzle, line, name.text, if name.hand_size is none { kind } else { hand })
    }
  }

  puzzle.draws.push(Draw { method, names, options: line.text_since(start) })
}

fn read_name(edit line: Line, method: Method) -> Name {
  text = line.name("a name")
  if not line.eat("[") { return Name { text, hand_size: none } }
  if method is not :deal { fail line.mistake("only `deal` can give a name a hand") }

  number = line.eat_number() else fail line.expected("the number of cards")
  size = HandSize.of(number) else fail line.mistake("a hand has from 1 to {max_hand_size} cards")
  line.need("]")
  Name { text, hand_size: size }
}

// Reads the deck of a deal in which some name takes more than one card.
fn read_hands(edit puzzle: Puzzle, edit line: Line, names: [Name], budget: Budget) {
  written = WrittenDeck.read(edit line)
  sizes: List<HandSize> = names.map(name => name.hand_size else 1)

  // Fail as the deal would, before anything is written out.
  distinct = written.distinct_count
  if sizes.sum(size => Int(size)) > written.card_count { fail SetupError.too_few_cards }

  if distinct > max_cards_for_hands
      or deal.count_of(written.copies(), sizes) > max_codes / puzzle.space.code_count {
    fail SetupError.too_many_worlds
  }

  for size in Set.of(sizes) { puzzle.deck_bytes += estimate.hands(distinct, size) }
  (values, kind) = write_out(edit puzzle, line, written, budget)
  var deck = Map<Int, Int>()
  for value in values { deck.increment(value) }

  dealt = Frozen.of(Deal.new(deck, sizes))
  puzzle.space.deal_hands(dealt)
  for at, name in names {
    hand = Kind.hand(Holding.of(dealt.hands_of(at), kind is :word))
    add_variable(edit puzzle, line, name.text, if name.hand_size is none { kind } else { hand })
  }
}

// Reads the deck from which `count` cards are drawn.
fn read_deck(
  edit puzzle: Puzzle,
  edit line: Line,
  method: Method,
  count: Size,
  budget: Budget,
) -> (Deck, Kind) {
  written = WrittenDeck.read(edit line)
  if written.as_run() is some(run) { return (run, :number) }

  rehearse_draw(puzzle.space, method, count, written)
  (values, kind) = write_out(edit puzzle, line, written, budget)
  (:listed(values), kind)
}

// Returns each card's value, if there's room for them.
fn write_out(
  edit puzzle: Puzzle,
  line: Line,
  written: WrittenDeck,
  budget: Budget,
) -> (List<Int>, Kind) {
  puzzle.deck_bytes += estimate.deck(written.card_count, written.has_words())
  budget.need(puzzle.deck_bytes)

  values_of(edit puzzle, line, written.cards())
}

// Fails as the draw would, but with a run in place of its cards, so that none is written out.
fn rehearse_draw(space: Space, method: Method, count: Size, written: WrittenDeck) {
  var stand_in = Space.new()
  stand_in.choose(1, :run(0, space.code_count))
  (total, distinct) = (written.card_count, written.distinct_count)
  if method is :deal and count > total { fail SetupError.too_few_cards }
  if method is :deal and distinct == total {
    stand_in.deal(count, :run(0, distinct))
  } else {
    stand_in.choose(count, :run(0, distinct))
  }
}

fn read_rows(edit puzzle: Puzzle, edit line: Line, names: [Text]) {
  var written = List<List<Card>>()
  while written.is_empty() or line.eat(",") { written.push(read_row(edit line, names.size)) }

  var rows = written.map(_ => List<Int>())
  for column, name in names {
    (values, kind) = values_of(edit puzzle, line, written.map(row => row[column]))
    for row, value in values { rows[row].push(value) }
    add_variable(edit puzzle, line, name, kind)
  }

  puzzle.space.pick(rows)
}

// Values that touch are a mistake, or else the score 2-1 would be read as 2 and -1.
fn read_row(edit line: Line, count: Size) -> List<Card> {
  start = line.mark()
  List.filled_by(count, column => {
    if column == 0 or line.is_at_space() { return read_card(edit line) }

    own_start = line.mark()
    _ = read_card(edit line)
    fail line.mistake(
      misreading.advice_on_touching(line.text_since(start), line.text_since(own_start))
    )
  })
}

// If any of the cards is a word, they all count as words.
fn values_of(edit puzzle: Puzzle, line: Line, cards: [Card]) -> (List<Int>, Kind) {
  kind: Kind = if cards.any(card => card is :word(_)) { :word } else { :number }
  values = cards.map(card => match card {
    :number(number) if kind is :number => number
    :number(number) => word_number(edit puzzle, line, "{number}")
    :word(word) => word_number(edit puzzle, line, word)
  })

  (values, kind)
}
