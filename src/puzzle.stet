// A puzzle as its author wrote it.
import ./batch { Batch }
import ./hands { HandSize }
import ./holding { Holding }
import ./memory { Amount }
import ./space { Space }
import ./term { Term }

// Something that the author has to mend. It has no line if it's about the whole puzzle.
pub data Mistake { line: Int?, message: Text }

pub type Kind = number | word | condition | hand(Holding)

pub fn noun_for(kind: Kind) -> Str {
  match kind {
    :number => "a number"
    :word => "a word"
    :condition => "a condition"
    :hand(holding) => if holding.has_words { "a hand of words" } else { "a hand" }
  }
}

// An expression that says nothing about knowledge, so it can be evaluated in one world by itself.
pub data Formula { term: Term, kind: Kind, text: Text, line: Int }

// Values that are seen, known or asked for together.
pub data View { parts: List<Formula> = [] }

// Something that's true or false in each world. A character is a position in `Puzzle.characters`.
pub type Fact =
  | plain(Formula)
  | negation(Fact)
  | both(Fact, Fact)
  | either(Fact, Fact)
  | knows(character: Size, Subject)

// What follows "knows", along with the author's words for it, such as "whether x > y".
pub data Subject { topic: Topic, text: Text }
pub type Topic = that(Fact) | whether(Fact) | value_of(View)

// `wonders` is what a search has the character talk about.
pub data Character { name: Text, sees: View, wonders: List<Subject> = [] }

// A choose, deal or pick line, as it's told to the reader.
pub data Draw { method: Method, names: List<Name>, options: Text }
pub data Name { text: Text, hand_size: HandSize? }
pub type Method = choose | deal | pick

// A statement with no speaker is the narrator's.
pub data Statement { speaker: Size?, fact: Fact, text: Text }

// Statements that are made at the same time.
pub data Round { statements: List<Statement> }

pub data Puzzle {
  title: Text? = none,
  story: List<Text> = [],
  draws: List<Draw> = [],
  space: Space = Space.new(),
  deck_bytes: Amount = 0,  // The estimate for the decks that were written out.
  hidden: View = View {},  // This has each of the space's variables, under its name.
  words: Set<Text> = Set(),
  names_by_look: Map<Text, Text> = Map(),  // This has each variable, word and character.
  givens: List<Formula> = [],
  characters: List<Character> = [],
  question: View = View {},
  dialogue: List<Round> = [],
}

// Returns the formula's value in each of the batch's worlds.
pub fn Formula.values(self, take batch: Batch) -> List<Int> {
  claim if succeeds { @term.has_values(result, batch) }

  @term.values(edit batch) catch e {
    fail Mistake { line: @line, message: "`{@text}` {e.message} in some world" }
  }
}

pub fn View.text(self) -> Text { @parts.map(part => part.text).join(", ") }

pub fn View.terms(self) -> List<Term> {
  claim result == @shown()

  @parts.map(part => part.term)
}

// The same, for claims.
pub spec fn View.shown(self) -> [Term] { @parts.map(part => part.term) }

pub fn Puzzle.find_character(self, name: Str) -> Size? {
  @characters.find_where(character => character.name == name)
}

pub fn Puzzle.find_variable(self, name: Str) -> read Formula? {
  @hidden.parts.first_where(variable => variable.text == name)
}

// Returns each view that's seen, known or asked for, once. It has the line of its last mention.
pub fn Puzzle.views(self) -> List<View> {
  known = @mentions().inquiries.map(((_, view)) => view)
  views = @characters.map(character => character.sees) + [@question] + known
  Map.of(views, view => (view.text(), view)).values()
}

// Returns each character and view of which the dialogue, or a search, may ask "do they know it?".
pub fn Puzzle.inquiries(self) -> List<(Size, View)> {
  var found = @mentions().inquiries
  for character, who in @characters {
    if who.wonders.is_empty() { found.push((character, copy @question)) }
  }

  Map.of(found, inquiry => ((inquiry.0, inquiry.1.text()), inquiry)).values()
}

// Returns the plain conditions that anyone states or wonders about.
pub fn Puzzle.conditions(self) -> List<Term> { @mentions().conditions }

type Mentions { inquiries: List<(Size, View)> = [], conditions: List<Term> = [] }

fn Puzzle.mentions(self) -> Mentions {
  var found = Mentions {}
  for character, who in @characters {
    for subject in who.wonders { found.add_topic(character, subject.topic) }
  }

  for round in @dialogue {
    for statement in round.statements { found.add(statement.fact) }
  }

  found
}

fn Mentions.add(edit self, fact: Fact) {
  match fact {
    :plain(formula) => @conditions.push(formula.term)
    :negation(inner) => @add(inner)
    :both(left, right) | :either(left, right) => {
      @add(left)
      @add(right)
    }
    :knows(character, subject) => @add_topic(character, subject.topic)
  }
}

fn Mentions.add_topic(edit self, character: Size, topic: Topic) {
  match topic {
    :that(fact) | :whether(fact) => @add(fact)
    :value_of(view) => @inquiries.push((character, view))
  }
}
