import ./judge
import ./model { Model }
import ./puzzle_file

const pair = "choose a, b from 1..3\nAnn sees a\nBob sees b\nAnn wonders b\nask a, b\n"

const trio = """
  deal a, b, c from 1..4
  Ann sees a + b
  Bob sees b * c
  Cy sees c
  Ann wonders a, c
  Ann wonders b
  Cy wonders whether a > c or b = 1
  ask a

  """

test "each level of depth adds three remarks about each other mind" {
  puzzle = puzzle_file.parse(pair)
  expect moves(puzzle, 1).size == 8 and moves(puzzle, 2).size == 14 and moves(puzzle, 3).size == 32
}

test "every move means the same once it's written and read back" {
  model = Model.new(puzzle_file.parse(trio))
  for move in moves(model.puzzle, 3) {
    reread = puzzle_file.parse(trio + script(model.puzzle, [move.round]))
    expect judge.play(model, model.all_worlds(), reread.dialogue)
      == judge.play(model, model.all_worlds(), [move.round])
  }
}

test "`now` and `still` only follow the speaker's own admission" {
  puzzle = puzzle_file.parse(
    pair + """
      Ann: I don't know b
      Bob: I know b
      meanwhile Ann: I don't know b
      Ann: I know a
      Ann: I know b
      """
  )
  expect script(puzzle, puzzle.dialogue) == """
    Ann: I don't know b
    Bob: I know b
    meanwhile Ann: I still don't know b
    Ann: I know a
    Ann: now I know b

    """
}
