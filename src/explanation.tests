import ./model { Model }
import ./puzzle_file

// The worlds are 0: (1, 2), 1: (2, 1), 2: (2, 3), 3: (3, 2), 4: (3, 4) and 5: (4, 3).
const neighbors = "choose a, b from 1..4\ngiven abs(a - b) = 1\nAnn sees a\nBob sees b\nask a, b\n"

// Leaves out the heading.
fn why(dialogue: Str, world: Int) -> Text {
  model = Model.new(puzzle_file.parse(neighbors + dialogue))
  survivors = model.all_worlds()
  var judge = Judge.new(model, survivors)
  why_ruled_out(edit judge, model.puzzle.dialogue[0], world)[1..].map(line => line[2..]).join("\n")
}

test "knowing a value, and not knowing it" {
  expect why("Ann: I know b", 1) == "Ann would see a = 2, and couldn't rule out a = 2, b = 3."
  expect why("Ann: I don't know b", 0)
    == "Ann would see a = 1, which fits only that world, and would know that b = 2."
}

test "a nested statement is followed into the world that spoils it" {
  expect why("Ann: I know that Bob doesn't know a", 2) == """
    Ann would see a = 2, and couldn't rule out a = 2, b = 1, where:
      Bob would see b = 1, which fits only that world, and would know that a = 2.
    """
}

test "knowing whether covers both ways" {
  expect why("Ann: I don't know whether b = 2", 1)
    == "Ann would see a = 2, which fits 2 worlds, and would know that \"b = 2\" is false."
  expect why("Ann: I know whether b > a", 1)
    == "Ann would see a = 2, and couldn't rule out a = 2, b = 3, where:\n  \"b > a\" would be true."
}

test "only the parts that matter are explained" {
  rival = "Bob would see b = 2, and couldn't rule out a = 3, b = 2."
  expect why("Ann: I know b\nmeanwhile Bob: I know a", 0) == rival
  expect why("narrator: Ann knows b and Bob knows a", 0) == rival
  expect why("narrator: a > 1 or Bob knows a", 0) == "\"a > 1\" would be false.\n{rival}"
  expect why("Bob: a > 1", 0) == "\"a > 1\" would be false."
}
