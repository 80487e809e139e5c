// Generates puzzles about three numbers x, y and z. They favor the shapes that have a fast path,
// and those that only just miss one.
import sim

const draws: List<Text> = [
  "choose x, y from 1..3\nchoose z from 1..40",
  "choose x from 2..9\nchoose y from 5\nchoose z from 2..70",
  "choose x, y from -2..2\nchoose z from -9..9",
  "choose x from 1..2\ndeal y, z from 1..14",
  "deal x, y, z from 1..9",
  "deal x, y from 1, 1, 2, 5\nchoose z from 0..32",
  "pick x, y from 1 2, 3 1, 3 4, 7 2\nchoose z from 1..64",
  "choose x from 1..30\nchoose y, z from 0..2",
  "choose x, y from 1..5\nchoose z from 9, 2, 4, 1, 12, 7, 3, 8, 20",
]

const numbers: List<Text> = [
  "x", "y", "z", "x + y", "x * y", "x + z", "y - z", "x + y + z", "x * z", "y * z + x", "x - y * z",
  "2 * z + y", "max(x, y)", "abs(x - z)", "z % 3", "z * z", "x * 1000003 + z",
]

pub fn any_number(depth: Int) -> Text {
  if depth == 0 {
    return if Sim.below(4) == 0 { "{Sim.below(24) - 3}" } else { sim.one_of(numbers) }
  }

  (left, right) = (any_number(depth - 1), any_number(Sim.below(depth)))
  match Sim.below(12) {
    0 => "({left}) {sim.one_of(["/", "%"])} ({right})"
    1 | 2 => "{sim.one_of(["min", "max", "gcd"])}({left}, {right})"
    3 => "abs({left})"
    4 => "count({any_condition(depth - 1)})"
    5 => "({left}) * {sim.one_of(["-1", "0", "144115188075855872"])}"
    else => "({left}) {sim.one_of(["+", "-", "*"])} ({right})"
  }
}

pub fn any_condition(depth: Int) -> Text {
  if depth == 0 {
    left = any_number(Sim.below(5) / 3)
    if Sim.below(10) == 0 { return "prime({left})" }
    return "{left} {sim.one_of(["=", "!=", "<", "<=", ">", ">="])} {any_number(0)}"
  }

  join(any_condition(depth - 1), any_condition(Sim.below(depth)))
}

fn join(left: Str, right: Str) -> Text {
  if Sim.below(5) == 0 { "not ({left})" } else { "({left}) {sim.one_of(["and", "or"])} ({right})" }
}

pub fn any_draw() -> Text { sim.one_of(draws) }

fn any_view() -> Text {
  List.filled_by(1 + Sim.below(5) / 3, _ => any_number(Sim.below(8) / 7)).join(", ")
}

pub fn any_setup() -> Text {
  var text = "{any_draw()}\n"
  for _ in 0..Sim.below(3) { text.add("given {any_condition(Sim.below(3))}\n") }
  for name in ["A", "B", "C"] {
    rare = ["nothing", "x, y, z", "y, z", "x, z", "x * z", any_condition(0)]
    text.add("{name} sees {if Sim.below(3) == 0 { sim.one_of(rare) } else { any_view() }}\n")
  }

  if Sim.below(3) == 0 { text.add("A wonders whether {any_fact(Sim.below(2))}\n") }
  if Sim.below(3) == 0 { text.add("B wonders {any_view()}\n") }
  "{text}ask {if Sim.below(2) == 0 { "x, y, z" } else { any_view() }}\n"
}

fn any_fact(depth: Int) -> Text {
  knows = "{sim.one_of(["A", "B", "C"])} {sim.one_of(["knows", "doesn't know"])}"
  if depth == 0 {
    return sim.one_of([any_condition(0), "{knows} {any_view()}", "{knows} x, y, z"])
  }

  inner = any_fact(depth - 1)
  if Sim.below(3) == 0 { return join(inner, any_fact(Sim.below(depth))) }
  "{knows} {sim.one_of(["that", "whether"])} {inner}"
}

pub fn any_round() -> Text {
  statements = List.filled_by(1 + Sim.below(4) / 3, _ => {
    "{sim.one_of(["A", "B", "C", "narrator", "narrator"])}: {any_fact(Sim.below(3))}\n"
  })

  statements.join("meanwhile ")
}
