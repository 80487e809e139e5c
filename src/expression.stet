// Parses formulas and statements about knowledge, and checks their kinds as it goes.
//
// From the loosest to the tightest, the levels are: but, or, and, not and knows, comparisons and
// has, sums, products and signs.
import ./holding { Holding }
import ./line { Line }
import ./measure { Measure }
import ./puzzle { Fact, Formula, Kind, Mistake, Puzzle, Subject, Topic, View, noun_for }
import ./term { Binary, Term }

// Far deeper input would use up the stack, or the memory for a judge's cache.
const max_nesting = 128

// A symbol comes before any that it starts with.
const comparisons: List<(Text, Binary)> = [
  ("=", :equal),
  ("!=", :unequal),
  ("<=", :at_most),
  ("<", :less),
  (">=", :at_least),
  (">", :greater),
]

const sums: List<(Text, Binary)> = [("+", :add), ("-", :subtract)]
const products: List<(Text, Binary)> = [("*", :multiply), ("/", :divide), ("%", :remainder)]

type Function = abs | prime | sum | product | min | max | gcd | count | copies

// A piece of an expression, before it's known what kind of thing is needed there.
type Piece = formula(Formula) | knowledge(Fact, line: Int)

// One side of a comparison, which is the only place for cards in braces.
type Side = piece(Piece) | braces(cards: List<Formula>, line: Int)

type Parser { line: Line, puzzle: read Puzzle, speaker: Size? }

// `speaker` is who "I" means.
pub fn fact(edit line: Line, puzzle: Puzzle, speaker: Size?) -> Fact {
  read_sentence(edit line, puzzle, speaker).into_fact()
}

pub fn condition(edit line: Line, puzzle: Puzzle) -> Formula {
  read_sentence(edit line, puzzle, none).into_kind(:condition)
}

// Reads a list of formulas of any kind.
pub fn view(edit line: Line, puzzle: Puzzle) -> View {
  var parts = List<Formula>()
  while parts.is_empty() or line.eat(",") {
    parts.push(read_sentence(edit line, puzzle, none).into_formula())
  }

  View { parts }
}

// Reads anything that can follow "knows".
pub fn subject(edit line: Line, puzzle: Puzzle) -> Subject {
  var parser = Parser { line, puzzle, speaker: none }
  parsed = parser.subject()
  line.advance_to(parser.line.mark())
  parsed
}

fn read_sentence(edit line: Line, puzzle: Puzzle, speaker: Size?) -> Piece {
  var parser = Parser { line, puzzle, speaker }
  piece = parser.sentence()
  line.advance_to(parser.line.mark())
  piece
}

fn Parser.subject(edit self) -> Subject {
  start = @line.mark()
  topic: Topic = if @line.eat_name("that") {
    :that(@disjunction().into_fact())
  } else if @line.eat_name("whether") {
    :whether(@disjunction().into_fact())
  } else {
    :value_of(@known_values())
  }

  Subject { topic, text: @line.text_since(start) }
}

fn Parser.known_values(edit self) -> View {
  if @line.eat_name("the") {
    @line.need_name("answer")
    if @puzzle.question.parts.is_empty() {
      fail @line.mistake("`the answer` needs an `ask` line above it")
    }

    return @puzzle.question
  }

  var parts = List<Formula>()
  loop {
    part = @comparison().into_formula()
    if part.kind is :condition {
      fail @line.mistake("write `that` or `whether` before `{part.text}`")
    }

    parts.push(part)
    if @is_at_but() or not @line.eat(",") { return View { parts } }
  }
}

fn Parser.sentence(edit self) -> Piece {
  start = @line.mark()
  var left = @disjunction()
  while @is_at_but() {
    _ = @line.eat(",")
    @line.need_name("but")
    right = @disjunction()
    left = @join(:both, left, right, start)
  }

  left
}

fn Parser.is_at_but(self) -> Bool {
  var ahead = copy @line
  _ = ahead.eat(",")
  ahead.peek_name() == "but"
}

fn Parser.disjunction(edit self) -> Piece {
  start = @line.mark()
  var left = @conjunction()
  while @line.eat_name("or") {
    right = @conjunction()
    left = @join(:either, left, right, start)
  }

  left
}

fn Parser.conjunction(edit self) -> Piece {
  start = @line.mark()
  var left = @clause()
  while @line.eat_name("and") {
    right = @clause()
    left = @join(:both, left, right, start)
  }

  left
}

type Connective = both | either

// Two formulas join into a formula, so that the result can still be given or seen.
fn Parser.join(
  self,
  connective: Connective,
  take left: Piece,
  take right: Piece,
  start: Size,
) -> Piece {
  match (connective, left.into_fact(), right.into_fact()) {
    (:both, :plain(a), :plain(b)) => @piece(:both(a.term, b.term), :condition, start)
    (:either, :plain(a), :plain(b)) => @piece(:either(a.term, b.term), :condition, start)
    (:both, a, b) => :knowledge(:both(a, b), @line.number)
    (:either, a, b) => :knowledge(:either(a, b), @line.number)
  }
}

fn Parser.clause(edit self) -> Piece {
  max_depth max_nesting

  start = @line.mark()
  if @line.eat_name("not") {
    return match @clause().into_fact() {
      :plain(formula) => @piece(:unary(:is_zero, formula.term), :condition, start)
      fact => :knowledge(:negation(fact), @line.number)
    }
  }

  _ = @line.eat_name("now")
  if @line.eat_name("I") {
    return @knowledge(@speaker else fail @line.mistake("only a character can say `I`"))
  }

  if @is_at_call() { return @comparison() }  // A character may be called max.
  name = @line.peek_name()
  character = @puzzle.find_character(name) else return @comparison()
  @line.need_name(name)
  @knowledge(character)
}

fn Parser.is_at_call(self) -> Bool {
  var ahead = copy @line
  Function.all.any(function => ahead.eat_name(function.name)) and ahead.eat("(")
}

// Reads what follows a character's name. The words now, still, too and either add no fact.
fn Parser.knowledge(edit self, character: Size) -> Piece {
  _ = @line.eat_name("still") or @line.eat_name("now")
  is_denied = @line.eat_name("don't") or @line.eat_name("doesn't")
  if not (@line.eat_name("know") or @line.eat_name("knows")) {
    fail @line.expected("`know` or `knows`")
  }

  fact = Fact.knows(character, @subject())
  _ = @line.eat_name("too") or @line.eat_name("either")
  :knowledge(if is_denied { :negation(fact) } else { fact }, @line.number)
}

// Comparisons chain, so a < b < c means a < b and b < c.
fn Parser.comparison(edit self) -> Piece {
  start = @line.mark()
  var left = @side(), chain: Term? = none
  if @line.eat_name("has") {
    card = @sum()
    copies = @copies(left.into_piece(), card)
    return @piece(:binary(:greater, copies, :constant(0)), :condition, start)
  }

  while @eat_operator(comparisons) is some(operator) {
    right = @side()
    link = @link(operator, left, right)
    chain = if chain is some(earlier) { Term.both(earlier, link) } else { link }
    left = right
  }

  if chain is some(term) { @piece(term, :condition, start) } else { left.into_piece() }
}

fn Parser.side(edit self) -> Side {
  if not @line.eat("\{") { return :piece(@sum()) }

  var cards = List<Formula>()
  while cards.is_empty() or @line.eat(",") { cards.push(@plain_card().into_formula()) }
  @line.need("}")
  :braces(cards, @line.number)
}

fn Parser.plain_card(edit self) -> Piece {
  start = @line.mark()
  if @line.eat_number() is some(number) { return @piece(:constant(number), :number, start) }

  name = @line.name("a number or a word")
  word =
    @puzzle.words.position(name) else fail @line.mistake("`{name}` isn't a card of any deck above")
  @piece(:constant(word), :word, start)
}

fn Parser.link(self, operator: Binary, take left: Side, take right: Side) -> Term {
  if operator is :equal | :unequal and (left.is_hand() or right.is_hand()) {
    is_same = if left.is_hand() { @same_cards(left, right) } else { @same_cards(right, left) }
    return if operator is :equal { is_same } else { :unary(:is_zero, is_same) }
  }

  @compare(operator, left.into_piece().into_formula(), right.into_piece().into_formula())
}

fn Parser.same_cards(self, take hand: Side, take other: Side) -> Term {
  (formula, holding) = hand.into_piece().into_hand()
  if other is :braces(cards, _) {
    @need_size(formula, holding, cards.size)
    return holding.equals_cards(formula.term, cards.map(card => {
      :constant(value) =
        @compared_as(card_kind(holding), card) else panic("a plain card is a constant")
      value
    }))
  }

  (other_formula, other_holding) = other.into_piece().into_hand()
  @need_size(formula, holding, other_holding.size())
  if other_holding.has_words != holding.has_words {
    fail @line.mistake("a hand of words can't be compared with a hand of numbers")
  }

  holding.equals(formula.term, other_holding, other_formula.term)
}

fn Parser.need_size(self, hand: Formula, holding: Holding, size: Int) {
  if size != holding.size() {
    own = holding.size().with_noun("card", "cards")
    fail @line.mistake("`{hand.text}` has {own}, but is compared with a hand of {size}")
  }
}

fn Parser.compare(self, operator: Binary, left: Formula, right: Formula) -> Term {
  kind: Kind = if operator is not :equal | :unequal {
    :number
  } else if right.kind is :word {
    :word
  } else {
    left.kind
  }

  :binary(operator, @compared_as(kind, left), @compared_as(kind, right))
}

fn Parser.compared_as(self, kind: Kind, formula: Formula) -> Term {
  // In a deck such as 9, 10, J, Q, the numerals are words too.
  if kind is :word and @puzzle.words.position(formula.text) is some(word) { return :constant(word) }

  Piece.formula(formula).into_kind(kind).term
}

// Returns how many times a hand has a card.
fn Parser.copies(self, take hand: Piece, take card: Piece) -> Term {
  (formula, holding) = hand.into_hand()
  holding.copies(formula.term, @compared_as(card_kind(holding), card.into_formula()))
}

fn card_kind(holding: Holding) -> Kind {
  if holding.has_words { :word } else { :number }
}

fn Parser.sum(edit self) -> Piece {
  start = @line.mark()
  var left = @product()
  while @eat_operator(sums) is some(operator) {
    right = @product()
    left = @calculate(operator, left, right, start)
  }

  left
}

fn Parser.product(edit self) -> Piece {
  start = @line.mark()
  var left = @operand()
  while @eat_operator(products) is some(operator) {
    right = @operand()
    left = @calculate(operator, left, right, start)
  }

  left
}

fn Parser.eat_operator(edit self, operators: [(Text, Binary)]) -> Binary? {
  for (symbol, operator) in operators {
    if @line.eat(symbol) { return operator }
  }

  none
}

fn Parser.calculate(
  self,
  operator: Binary,
  take left: Piece,
  take right: Piece,
  start: Size,
) -> Piece {
  @piece(
    :binary(operator, left.into_kind(:number).term, right.into_kind(:number).term),
    :number,
    start,
  )
}

fn Parser.operand(edit self) -> Piece {
  max_depth max_nesting

  start = @line.mark()
  if @line.eat_number() is some(number) { return @piece(:constant(number), :number, start) }
  if @line.eat("-") {
    negated = @operand().into_kind(:number).term
    return @piece(:binary(:subtract, :constant(0), negated), :number, start)
  }

  if @line.eat("(") {
    inner = @sentence()
    @line.need(")")
    return inner
  }

  name = @line.name("a value")
  if Function.from_name(name) is some(function) and @line.eat("(") {
    term = @call(function)
    @line.need(")")
    return @piece(term, if function is :prime { :condition } else { :number }, start)
  }

  if @puzzle.find_variable(name) is some(variable) {
    return @piece(variable.term, variable.kind, start)
  }

  word = @puzzle.words.position(name)
    else fail @line.mistake("`{name}` isn't a value that's defined above")
  @piece(:constant(word), :word, start)
}

fn Parser.call(edit self, function: Function) -> Term {
  match function {
    :abs => :unary(:absolute, @sentence().into_kind(:number).term)
    :prime => :unary(:is_prime, @sentence().into_kind(:number).term)
    :sum => @fold_arguments(:add, :number, :sum)
    :product => @fold_arguments(:multiply, :number, :product)
    :min => @fold_arguments(:least, :number, :least)
    :max => @fold_arguments(:greatest, :number, :greatest)
    :gcd => :unary(:absolute, @fold_arguments(:gcd, :number))  // gcd(-4) is 4.
    :count => @fold_arguments(:add, :condition)
    :copies => {
      hand = @sentence()
      @line.need(",")
      card = @sentence()
      @copies(hand, card)
    }
  }
}

// If there's a measure, an argument may also be a hand of numbers, and then stands for that.
fn Parser.fold_arguments(
  edit self,
  operator: Binary,
  kind: Kind,
  measure: Measure? = none,
) -> Term {
  var term = @argument(kind, measure)
  while @line.eat(",") { term = :binary(operator, term, @argument(kind, measure)) }

  term
}

fn Parser.argument(edit self, kind: Kind, measure: Measure?) -> Term {
  formula = @sentence().into_formula()
  if formula.kind is :hand(holding) and not holding.has_words and measure is some(wanted) {
    return holding.measure(wanted, formula.term)
  }

  Piece.formula(formula).into_kind(kind).term
}

fn Parser.piece(self, take term: Term, kind: Kind, start: Size) -> Piece {
  :formula(Formula { term, kind, text: @line.text_since(start), line: @line.number })
}

fn Side.is_hand(self) -> Bool {
  self is :piece(:formula(formula)) and formula.kind is :hand(_)
}

fn Side.into_piece(take self) -> Piece {
  match take self {
    :piece(piece) => piece
    :braces(_, line) => {
      fail Mistake {
        line,
        message: "cards in braces can only be compared with a hand, by `=` or `!=`",
      }
    }
  }
}

fn Piece.into_fact(take self) -> Fact {
  match take self {
    :knowledge(fact, _) => fact
    piece => :plain(piece.into_kind(:condition))
  }
}

fn Piece.into_formula(take self) -> Formula {
  match take self {
    :formula(formula) => formula
    :knowledge(_, line) => fail Mistake { line, message: "what someone knows can't be used here" }
  }
}

fn Piece.into_kind(take self, kind: Kind) -> Formula {
  formula = @into_formula()
  if formula.kind != kind { fail unexpected(formula, noun_for(kind)) }
  formula
}

fn Piece.into_hand(take self) -> (Formula, Holding) {
  formula = @into_formula()
  :hand(holding) = formula.kind else fail unexpected(formula, "a hand")
  (formula, holding)
}

fn unexpected(formula: Formula, wanted: Str) -> Mistake {
  message = "expected {wanted}, but `{formula.text}` is {noun_for(formula.kind)}"
  Mistake { line: formula.line, message }
}
