// Reads a puzzle's file, a line at a time. README.md describes the language.
import ./draws { read_draw }
import ./expression
import ./line { Line }
import ./memory { Budget }
import ./naming { add_name }
import ./puzzle { Character, Formula, Method, Mistake, Puzzle, Round, Statement, View }
import ./source_lines { checked_lines }
import ./space { SetupError, max_codes }

// A chain of operators makes a tree that's as deep as the chain is long, which would use up the
// stack.
const max_line_length = 5000

const too_deep = "this is nested too deeply"

pub fn parse(source: Str, budget: Budget = Budget.new()) -> Puzzle {
  var puzzle = Puzzle {}
  for (number, text) in checked_lines(source) {
    var line = start_line(text, number)
    read_line(edit puzzle, edit line, budget) catch failure {
      match failure {
        Mistake(mistake) => fail mistake
        SetupError(error) => fail line.mistake(describe(error))
        TooDeep(_) => fail line.mistake(too_deep)
      }
    }
  }

  if puzzle.question.parts.is_empty() {
    fail Mistake { line: none, message: "the puzzle needs an `ask` line" }
  }

  puzzle
}

// Reads a condition that isn't in the file, just as it would be read after `given`.
pub fn parse_condition(source: Str, puzzle: Puzzle) -> Formula {
  lines = checked_lines("given {source}")
  (number, text) = lines[0]
  var line = start_line(text, number)
  if lines.size > 1 { fail line.mistake("the condition has to be on one line") }

  line.need_name("given")
  condition = expression.condition(edit line, puzzle) catch TooDeep(_) {
    fail line.mistake(too_deep)
  }

  line.need_end()
  condition
}

fn start_line(text: Str, number: Int) -> Line {
  line = Line.new(text, number)
  if is_too_long(text) {
    most = max_line_length.with_commas()
    fail line.mistake("this line is too long, with more than {most} characters apart from spaces")
  }

  line
}

// The text is a whole line, with no comment. Prose and draws have no formulas, and so no limit.
pub fn is_too_long(text: Str) -> Bool {
  text.char_count() - text.count(" ") > max_line_length
    and Line.new(text, 0).peek_name() is not "title" | "story" | "choose" | "deal" | "pick"
}

// The words are what a character would say, without the name and the colon.
pub fn is_too_deep(words: Str, puzzle: Puzzle, speaker: Size) -> Bool {
  var line = Line.new(words, 0)
  _ = expression.fact(edit line, puzzle, speaker) catch failure { return failure is TooDeep(_) }
  false
}

fn describe(error: SetupError) -> Text {
  match error {
    :too_many_worlds => "there are more than {max_codes.with_commas()} worlds to number"
    :too_few_cards => "there aren't enough cards to deal"
  }
}

fn read_line(edit puzzle: Puzzle, edit line: Line, budget: Budget) {
  first = line.name("a keyword or a character's name")
  match first {
    "title" => {
      if puzzle.title is not none { fail line.mistake("the puzzle already has a title") }
      puzzle.title = line.eat_rest()
    }
    "story" => puzzle.story.push(line.eat_rest())
    "ask" => {
      if not puzzle.question.parts.is_empty() {
        fail line.mistake("the puzzle already has an `ask` line")
      }

      puzzle.question = expression.view(edit line, puzzle)
    }
    "meanwhile" => {
      speaker = line.name("a character's name")
      line.need(":")
      statement = read_statement(puzzle, edit line, speaker)
      edit round =
        puzzle.dialogue.last() else fail line.mistake("`meanwhile` needs a statement above it")
      round.statements.push(statement)
    }
    else => if line.eat(":") {
      statement = read_statement(puzzle, edit line, first)
      puzzle.dialogue.push(Round { statements: [statement] })
    } else {
      read_setup(edit puzzle, edit line, first, budget)
    }
  }

  line.need_end()
}

fn read_statement(puzzle: Puzzle, edit line: Line, name: Str) -> Statement {
  speaker: Size? = if name == "narrator" { none } else { character_named(puzzle, line, name) }
  start = line.mark()
  fact = expression.fact(edit line, puzzle, speaker)
  Statement { speaker, fact, text: line.text_since(start) }
}

fn character_named(puzzle: Puzzle, line: Line, name: Str) -> Size {
  puzzle.find_character(name) else fail line.mistake("`{name}` needs a `sees` line above")
}

// Reads something that everyone knows before anyone speaks.
fn read_setup(edit puzzle: Puzzle, edit line: Line, first: Str, budget: Budget) {
  if Method.from_name(first) is some(method) {
    read_draw(edit puzzle, edit line, method, budget)
  } else if first == "given" {
    given = expression.condition(edit line, puzzle)
    puzzle.givens.push(given)
  } else if line.eat_name("sees") {
    add_name(edit puzzle, line, first)
    sees = if line.eat_name("nothing") { View {} } else { expression.view(edit line, puzzle) }
    puzzle.characters.push(Character { name: first, sees })
  } else if line.eat_name("wonders") {
    character = character_named(puzzle, line, first)
    subject = expression.subject(edit line, puzzle)
    if subject.topic is :that(_) { fail line.mistake("write `whether` in place of `that`") }
    puzzle.characters[character].wonders.push(subject)
  } else {
    fail line.expected("`:`, `sees` or `wonders` after `{first}`")
  }

  if not puzzle.dialogue.is_empty() { fail line.mistake("this has to come before the dialogue") }
}
