import ./helpers { model_of }
import ./judge
import ./puzzle_file

const pair = "choose a, b from 1..3\nAnn sees a\nBob sees b\nAnn wonders b\nask a, b\n"

const trio = """
  deal a, b, c from 1..4
  Ann sees a + b
  Bob sees b * c
  Cy sees c
  Ann wonders a, c
  Ann wonders b
  Cy wonders whether a > c or b = 1
  ask a

  """

test "each level of depth adds three remarks about each other mind" {
  puzzle = puzzle_file.parse(pair)
  expect moves(puzzle, 1).size == 8 and moves(puzzle, 2).size == 14 and moves(puzzle, 3).size == 32
}

test "every move means the same once it's written and read back" {
  model = model_of(trio)
  for move in moves(model.puzzle, 3) {
    reread = puzzle_file.parse(trio + script(model.puzzle, [move.round]))
    expect judge.play(model, model.all_worlds(), reread.dialogue)
      == judge.play(model, model.all_worlds(), [move.round])
  }
}

test "`now` and `still` only follow the speaker's own admission" {
  puzzle = puzzle_file.parse(
    pair + """
      Ann: I don't know b
      Bob: I know b
      meanwhile Ann: I don't know b
      Ann: I know a
      Ann: I know b
      """
  )
  expect script(puzzle, puzzle.dialogue) == """
    Ann: I don't know b
    Bob: I know b
    meanwhile Ann: I still don't know b
    Ann: I know a
    Ann: now I know b

    """
}

// Returns the moves of a puzzle in which Bob wonders about a subject of this length.
fn moves_with_subject_of(length: Int) -> List<Move> {
  moves(puzzle_file.parse("{pair}Bob wonders a+{"0".repeat(length - 2)}"), 1)
}

test "a move is passed over just if one of its lines would be too long" {
  (words, fitting, left) =
    each(("meanwhileBob:Idon'tknow", 8, 6), ("meanwhileBob:Iknow", 6, 4), ("Bob:Idon'tknow", 4, 3))
  expect moves_with_subject_of(5000 - words.size).size == fitting
  expect moves_with_subject_of(5001 - words.size).size == left
}

// Each is a subject with an N where it nests, what goes on either side for a level, and the core.
const nestings: List<(Text, Text, Text, Text)> = [
  ("whether N", "not ", "", "a = 1"),
  ("whether b = 1 or N", "(", ")", "a = 1"),
  ("N, b", "(", ")", "a"),
  ("N", "abs(", ")", "a"),
  ("N", "-", "", "a"),
  ("N", "whether Ann knows ", "", "a + b"),
]

fn scripts_for(setup: Str) -> List<Text> {
  puzzle = puzzle_file.parse(setup)
  moves(puzzle, 3).map(move => script(puzzle, [move.round]))
}

test "however a subject nests, the moves are just those that can be read back" {
  (frame, left, right, core) = each(nestings)
  setup = pair + each("Bob wonders S\nBob wonders a\n", "Bob wonders a\nBob wonders S\n")
  (shallow, levels) = ("a * b", each(123..=126))
  deep = frame.replace("N", "{left.repeat(levels)}({core}){right.repeat(levels)}")
  readable = scripts_for(setup.replace("S", shallow))
    .map(lines => lines.replace(shallow, deep))
    .filter(lines => (puzzle_file.parse(pair + lines).dialogue.size == 1) catch _ { false })
  expect scripts_for(setup.replace("S", deep)) == readable
}

test "`still` is left out of a line that has no room for it" {
  subject = "b+{"0".repeat(4984)}"
  puzzle = puzzle_file.parse(pair + "Ann: I don't know {subject}\n".repeat(2))
  expect script(puzzle, puzzle.dialogue) == "Ann: I don't know {subject}\n".repeat(2)
}
