// Lists the rounds that a search can use, and writes a dialogue of them in the puzzle language.
import ./puzzle { Fact, Puzzle, Round, Statement, Subject, Topic }
import ./puzzle_file { is_too_deep, is_too_long }

// How many times "know" can appear in one statement. Few readers can follow more than three.
pub type Depth = Int where 1 <= it <= 3

// `depth_limit` is the least of its themes'.
pub type Move { pub readonly round: Round, depth: Int, depth_limit: Int }

// Something to talk about. A move of more than `depth_limit` would nest its innermost subject too
// deeply to be read.
type Theme { subject: Subject, depth_limit: Int }

// Returns the statements in which someone says that they know what they were wondering about.
pub fn Move.discoveries(self) -> List<Statement> {
  @round.statements.filter(statement => @depth == 1 and statement.fact is :knows(_, _))
}

pub fn moves(puzzle: Puzzle, max_depth: Depth) -> List<Move> {
  wondered = List.filled_by(puzzle.characters.size, character => {
    wonders(puzzle, character).map(subject => Theme.new(subject, puzzle, character, max_depth))
  })

  (solos(puzzle, wondered, max_depth) + choruses(wondered)).into_filtered(
    move => move.is_readable(puzzle)
  )
}

// Whether each of the move's lines could be read back. A search passes over any other move.
fn Move.is_readable(self, puzzle: Puzzle) -> Bool {
  if @depth > @depth_limit { return false }
  for turn, statement in @round.statements {
    if is_too_long(opening(puzzle, turn, statement) + statement.text) { return false }
  }

  true
}

fn wonders(puzzle: Puzzle, character: Size) -> List<Subject> {
  own = puzzle.characters[character].wonders
  if not own.is_empty() { return own }
  [Subject { topic: :value_of(copy puzzle.question), text: "the answer" }]
}

// Reading every move back would be slow. But each `knows` is one level, however it's worded, so one
// statement can stand for all that have this subject at that depth.
fn Theme.new(take subject: Subject, puzzle: Puzzle, character: Size, max_depth: Depth) -> Theme {
  for depth in reverse 1..=max_depth {
    words = "{"I know that ".repeat(depth - 1)}I know {subject.text}"
    if not is_too_deep(words, puzzle, character) { return Theme { subject, depth_limit: depth } }
  }

  Theme { subject, depth_limit: 0 }
}

// Returns the moves in which just one character speaks. `wondered` has each one's own themes.
fn solos(puzzle: Puzzle, wondered: [List<Theme>], max_depth: Depth) -> List<Move> {
  var found = List<Move>()
  for depth in 1..=max_depth {
    for speaker in 0..puzzle.characters.size {
      for theme in themes(puzzle, wondered, speaker, depth) {
        for knows in [false, true] {
          // Of other minds, people say "I know that" and "I don't know whether".
          if depth > 1 and knows != (theme.subject.topic is :that(_)) { continue }
          round = Round { statements: [say(speaker, knows, theme.subject)] }
          found.push(Move { round, depth, depth_limit: theme.depth_limit })
        }
      }
    }
  }

  found
}

// Returns what a character might know: at depth 1 what they wonder about, and at any other depth
// what someone else knows.
fn themes(puzzle: Puzzle, wondered: [List<Theme>], character: Size, depth: Int) -> List<Theme> {
  if depth == 1 { return wondered[character] }

  var found = List<Theme>()
  for other in 0..puzzle.characters.size {
    if other == character { continue }
    name = puzzle.characters[other].name
    for inner in themes(puzzle, wondered, other, depth - 1) {
      (knows, text) = (Fact.knows(other, inner.subject), inner.subject.text)
      found.push(inner.within(:that(knows), "that {name} knows {text}"))
      found.push(inner.within(:that(:negation(knows)), "that {name} doesn't know {text}"))
      found.push(inner.within(:whether(knows), "whether {name} knows {text}"))
    }
  }

  found
}

// Returns a theme that has this one inside it.
fn Theme.within(self, take topic: Topic, take text: Text) -> Theme {
  Theme { subject: Subject { topic, text }, depth_limit: @depth_limit }
}

// Everyone says at once whether they know the first thing that they wonder about. Of the 2^n ways,
// these are those in which nobody knows, one does, all but one do, or all do.
fn choruses(wondered: [List<Theme>]) -> List<Move> {
  count = wondered.size
  if count < 2 { return [] }

  var patterns = Set<List<Bool>>()
  for most_know in [false, true] {
    patterns.add(List.filled(count, most_know))
    for odd_one in 0..count {
      patterns.add(List.filled_by(count, speaker => most_know != (speaker == odd_one)))
    }
  }

  depth_limit = wondered.map(own => own[0].depth_limit).min() else panic("there are speakers")
  patterns.keys().map(pattern => {
    statements =
      List.filled_by(count, speaker => say(speaker, pattern[speaker], wondered[speaker][0].subject))
    Move { round: Round { statements }, depth: 1, depth_limit }
  })
}

fn say(speaker: Size, knows: Bool, subject: Subject) -> Statement {
  fact = Fact.knows(speaker, subject)
  text = "{lead_in(knows, has_admitted: false)} {subject.text}"
  Statement { speaker, fact: if knows { fact } else { :negation(fact) }, text }
}

// The words before the subject. A speaker has admitted it once they've said that they don't know
// it.
table lead_in(knows: Bool, has_admitted: Bool) -> Str {
  true  | false => "I know"
  true  | true  => "now I know"
  false | false => "I don't know"
  false | true  => "I still don't know"
}

// "Now" and "still" suggest that the speaker didn't know earlier. So they're only added after the
// speaker has said so, where they can't give the reader a clue that the solution lacks. They're
// left out of a line that has no room for them.
pub fn script(puzzle: Puzzle, rounds: [Round]) -> Text {
  var text = "", admitted = Set<(Size, Text)>()
  for round in rounds {
    for turn, statement in round.statements {
      (knows, subject) = match statement.fact {
        :knows(_, known) => (true, known.text[..])
        :negation(:knows(_, unknown)) => (false, unknown.text[..])
        else => panic("a search only has people say whether they know")
      }

      admission = (speaker_of(statement), copy subject)
      start = opening(puzzle, turn, statement)
      line = "{start}{lead_in(knows, admitted.has(admission))} {subject}"
      text.add(if is_too_long(line) { "{start}{statement.text}\n" } else { "{line}\n" })
      if not knows { admitted.add(admission) }
    }
  }

  text
}

// Returns what comes before a statement's words on its line. `turn` is its position in its round.
fn opening(puzzle: Puzzle, turn: Int, statement: Statement) -> Text {
  "{if turn > 0 { "meanwhile " } else { "" }}{puzzle.characters[speaker_of(statement)].name}: "
}

fn speaker_of(statement: Statement) -> Size {
  statement.speaker else panic("a search doesn't use the narrator")
}
