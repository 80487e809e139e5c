// Reads a `choose`, `deal` or `pick` line, and adds its variables to the puzzle.
import ./deal { Deal }
import ./estimate
import ./hands { HandSize, max_hand_size }
import ./holding { Holding }
import ./line { Line }
import ./memory { Amount, Budget }
import ./misreading
import ./naming { add_variable, word_number }
import ./puzzle { Draw, Kind, Method, Name, Puzzle }
import ./space { Deck, SetupError, Space, max_codes }
import ./written_deck { Card, WrittenDeck, read_card }

// One more different card would make more pairs than can be numbered, and more of any larger hand.
const max_cards_for_hands = 92_682

// Reads what follows the method's keyword.
pub fn read_draw(edit puzzle: Puzzle, edit line: Line, method: Method, budget: Budget) {
  var names = List<Name>()
  while names.is_empty() or line.eat(",") { names.push(read_name(edit line, method)) }
  line.need_name("from")

  start = line.mark()
  if method is :pick {
    read_rows(edit puzzle, edit line, names.map(name => name.text))
  } else {
    deck = WrittenDeck.read(edit line)
    request = Request { method, sizes: names.map(name => name.hand_size else 1) }
    drawn = draw_from(edit puzzle, line, request, deck, budget)
    for at, name in names {
      add_variable(edit puzzle, line, name.text, drawn.kind_of(name, at))
    }
  }

  puzzle.draws.push(Draw { method, names, options: line.text_since(start) })
}

fn read_name(edit line: Line, method: Method) -> Name {
  text = line.name("a name")
  if not line.eat("[") { return Name { text, hand_size: none } }
  if method is not :deal { fail line.mistake("only `deal` can give a name a hand") }

  number = line.eat_number() else fail line.expected("the number of cards")
  size = HandSize.of(number) else fail line.mistake("a hand has from 1 to {max_hand_size} cards")
  line.need("]")
  Name { text, hand_size: size }
}

// What a `choose` or a `deal` takes from its deck. `sizes` has how many cards each name gets.
type Request { method: Method, sizes: List<HandSize> }

// A hand of one card is drawn as any single card is.
fn Request.needs_deal(self) -> Bool { @sizes.any(size => size > 1) }

// What was drawn. It only has a deal if the request needed one.
type Drawn { card_kind: Kind, deal: Frozen<Deal>? = none }

// `at` is the name's position in its draw.
fn Drawn.kind_of(self, name: Name, at: Size) -> Kind {
  if name.hand_size is none { return @card_kind }
  has_words = @card_kind is :word
  dealt = @deal else return :hand(Holding.of_one(has_words))
  :hand(Holding.of(dealt.hands_of(at), has_words))
}

// Adds the draw to the puzzle's space. Single cards from one range need no list. Any other deck is
// written out, but only once it's known that the draw can be made, and that there's room.
fn draw_from(
  edit puzzle: Puzzle,
  line: Line,
  request: Request,
  deck: WrittenDeck,
  budget: Budget,
) -> Drawn {
  if not request.needs_deal() and deck.as_run() is some(run) {
    draw_singles(edit puzzle.space, request.method, request.sizes.size, run)
    return Drawn { card_kind: :number }
  }

  request.check_counts(deck, puzzle.space)
  puzzle.deck_bytes += request.bytes_for(deck)
  budget.need(puzzle.deck_bytes)

  (values, card_kind) = values_of(edit puzzle, line, deck.cards())
  if request.needs_deal() {
    return Drawn { card_kind, deal: deal_hands(edit puzzle.space, request.sizes, values) }
  }

  draw_singles(edit puzzle.space, request.method, request.sizes.size, :listed(values))
  Drawn { card_kind }
}

fn draw_singles(edit space: Space, method: Method, count: Size, deck: Deck) {
  if method is :deal { space.deal(count, deck) } else { space.choose(count, deck) }
}

fn deal_hands(edit space: Space, sizes: [HandSize], cards: [Int]) -> Frozen<Deal> {
  var copies = Map<Int, Int>()
  for card in cards { copies.increment(card) }

  dealt = Frozen.of(Deal.new(copies, sizes))
  space.deal_hands(dealt)
  dealt
}

// Fails as adding the draw to this space would, but without writing out any card.
fn Request.check_counts(self, deck: WrittenDeck, space: Space) {
  if @method is :deal and @sizes.sum(size => Int(size)) > deck.card_count {
    fail SetupError.too_few_cards
  }

  if @code_count(deck) > max_codes / space.code_count { fail SetupError.too_many_worlds }
}

// Returns how many codes the draw would take by itself, or fails if even that's too many.
fn Request.code_count(self, deck: WrittenDeck) -> Size {
  if @needs_deal() {
    if deck.distinct_count > max_cards_for_hands { fail SetupError.too_many_worlds }
    return deal.count_of(deck.copies(), @sizes)
  }

  // A run can stand in for the different cards. A deck with repeats is numbered as for `choose`.
  method = if deck.distinct_count < deck.card_count { Method.choose } else { @method }
  var alone = Space.new()
  draw_singles(edit alone, method, @sizes.size, :run(0, deck.distinct_count))
  alone.code_count
}

// The estimate for writing out the deck, and for any deal's tables.
fn Request.bytes_for(self, deck: WrittenDeck) -> Amount {
  cards = estimate.deck(deck.card_count, deck.has_words())
  if not @needs_deal() { return cards }
  cards + Set.of(@sizes).keys().sum(size => estimate.hands(deck.distinct_count, size))
}

fn read_rows(edit puzzle: Puzzle, edit line: Line, names: [Text]) {
  var written = List<List<Card>>()
  while written.is_empty() or line.eat(",") { written.push(read_row(edit line, names.size)) }

  var columns = List<List<Int>>()
  for column, name in names {
    (values, kind) = values_of(edit puzzle, line, written.map(row => row[column]))
    columns.push(values)
    add_variable(edit puzzle, line, name, kind)
  }

  puzzle.space.pick(List.filled_by(written.size, row => columns.map(values => values[row])))
}

// Values that touch are a mistake, or else the score 2-1 would be read as 2 and -1.
fn read_row(edit line: Line, count: Size) -> List<Card> {
  start = line.mark()
  List.filled_by(count, column => {
    if column == 0 or line.is_at_space() { return read_card(edit line) }

    own_start = line.mark()
    _ = read_card(edit line)
    fail line.mistake(
      misreading.advice_on_touching(line.text_since(start), line.text_since(own_start))
    )
  })
}

// If any of the cards is a word, they all count as words.
fn values_of(edit puzzle: Puzzle, line: Line, cards: [Card]) -> (List<Int>, Kind) {
  kind: Kind = if cards.any(card => card is :word(_)) { :word } else { :number }
  values = cards.map(card => match card {
    :number(number) if kind is :number => number
    :number(number) => word_number(edit puzzle, line, "{number}")
    :word(word) => word_number(edit puzzle, line, word)
  })

  (values, kind)
}
