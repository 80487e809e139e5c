// Lists the rounds that a search can use, and writes a dialogue of them in the puzzle language.
import ./puzzle { Fact, Puzzle, Round, Statement, Subject }
import ./puzzle_file { is_too_deep, is_too_long }

// How many times "know" can appear in one statement. Few readers can follow more than three.
pub type Depth = Int where 1 <= it <= 3

pub data Move { round: Round, depth: Int }

// Returns the statements in which someone says that they know what they were wondering about.
pub fn Move.discoveries(self) -> List<Statement> {
  @round.statements.filter(statement => @depth == 1 and statement.fact is :knows(_, _))
}

pub fn moves(puzzle: Puzzle, max_depth: Depth) -> List<Move> {
  var found = List<Move>()
  for depth in 1..=max_depth {
    innermost = List.filled_by(puzzle.characters.size, character => {
      wonders(puzzle, character)
        .into_filtered(subject => can_nest(puzzle, character, subject, depth))
    })

    for speaker in 0..puzzle.characters.size {
      for subject in subjects(puzzle, innermost, speaker, depth) {
        for knows in [false, true] {
          // Of other minds, people say "I know that" and "I don't know whether".
          if depth > 1 and knows != (subject.topic is :that(_)) { continue }
          round = Round { statements: [say(speaker, knows, subject)] }
          found.push(Move { round, depth })
        }
      }
    }
  }

  (found + choruses(puzzle)).into_filtered(move => can_write(puzzle, move.round))
}

fn can_write(puzzle: Puzzle, round: Round) -> Bool {
  for turn, statement in round.statements {
    if is_too_long(opening(puzzle, turn, statement) + statement.text) { return false }
  }

  true
}

fn wonders(puzzle: Puzzle, character: Size) -> List<Subject> {
  own = puzzle.characters[character].wonders
  if not own.is_empty() { return own }
  [Subject { topic: :value_of(copy puzzle.question), text: "the answer" }]
}

// Whether the subject can still be read inside this many `knows`. Each is one level, however it's
// worded, so one statement can stand for them all.
fn can_nest(puzzle: Puzzle, character: Size, subject: Subject, depth: Int) -> Bool {
  not is_too_deep("{"I know that ".repeat(depth - 1)}I know {subject.text}", puzzle, character)
}

// Returns what a character might know: at depth 1 their own `innermost` subjects, and at any other
// depth what someone else knows.
fn subjects(
  puzzle: Puzzle,
  innermost: [List<Subject>],
  character: Size,
  depth: Int,
) -> List<Subject> {
  if depth == 1 { return innermost[character] }

  var found = List<Subject>()
  for other in 0..puzzle.characters.size {
    if other == character { continue }
    name = puzzle.characters[other].name
    for inner in subjects(puzzle, innermost, other, depth - 1) {
      knows = Fact.knows(other, inner)
      found.push(Subject { topic: :that(knows), text: "that {name} knows {inner.text}" })
      found.push(Subject {
        topic: :that(:negation(knows)),
        text: "that {name} doesn't know {inner.text}",
      })

      found.push(Subject { topic: :whether(knows), text: "whether {name} knows {inner.text}" })
    }
  }

  found
}

// Everyone says at once whether they know the first thing that they wonder about. Of the 2^n ways,
// these are those in which nobody knows, one does, all but one do, or all do.
fn choruses(puzzle: Puzzle) -> List<Move> {
  count = puzzle.characters.size
  if count < 2 { return [] }

  firsts = List.filled_by(count, speaker => wonders(puzzle, speaker)[0])
  for speaker, subject in firsts {
    if not can_nest(puzzle, speaker, subject, 1) { return [] }
  }

  var patterns = Set<List<Bool>>()
  for most_know in [false, true] {
    patterns.add(List.filled(count, most_know))
    for odd_one in 0..count {
      patterns.add(List.filled_by(count, speaker => most_know != (speaker == odd_one)))
    }
  }

  patterns.keys().map(pattern => {
    statements = List.filled_by(count, speaker => say(speaker, pattern[speaker], firsts[speaker]))
    Move { round: Round { statements }, depth: 1 }
  })
}

fn say(speaker: Size, knows: Bool, subject: Subject) -> Statement {
  fact = Fact.knows(speaker, subject)
  if knows {
    return Statement { speaker, fact, text: "I know {subject.text}" }
  }

  Statement { speaker, fact: :negation(fact), text: "I don't know {subject.text}" }
}

// "Now" and "still" suggest that the speaker didn't know earlier. So they're only added after the
// speaker has said so, where they can't give the reader a clue that the solution lacks. They're
// left out of a line that has no room for them.
pub fn script(puzzle: Puzzle, rounds: [Round]) -> Text {
  var text = "", admitted = Set<(Size, Text)>()
  for round in rounds {
    for turn, statement in round.statements {
      speaker = speaker_of(statement)
      var words = copy statement.text
      if statement.text.strip_prefix("I don't know ") is some(subject) {
        if not admitted.add((speaker, copy subject)) { words = "I still don't know {subject}" }
      } else if admitted.has((speaker, copy statement.text.trim_prefix("I know "))) {
        words = "now {statement.text}"
      }

      start = opening(puzzle, turn, statement)
      if is_too_long(start + words) { words = statement.text }
      text.add("{start}{words}\n")
    }
  }

  text
}

// Returns what comes before a statement's words on its line. `turn` is its position in its round.
fn opening(puzzle: Puzzle, turn: Int, statement: Statement) -> Text {
  "{if turn > 0 { "meanwhile " } else { "" }}{puzzle.characters[speaker_of(statement)].name}: "
}

fn speaker_of(statement: Statement) -> Size {
  statement.speaker else panic("a search doesn't use the narrator")
}
