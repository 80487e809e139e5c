// However much memory a run is allowed, it keeps within that, whether it's refused or not.
import tasks
import ./helpers { model_of }
import ./puzzle_file
import ./report
import ./search { Settings }
import ./setter

// The estimate leaves out the scratch space that doesn't grow with a puzzle.
const scratch_megabytes = 4

// A run with no settings is a check.
data Run { source: Text, settings: Settings? = none }

fn Run.output(self, memory: Int) -> Text {
  if @settings is some(settings) {
    return setter.generate(@source, Settings { ..settings, memory }).source
  }

  report.solve(model_of(@source, Budget.new(memory))).text
}

// Returns none if the run is refused for its size. The test fails if it takes more than it may.
fn Run.output_within(self, memory: Int) -> Text? {
  limits = tasks.Limits { memory: (memory + scratch_megabytes) * 1_000_000 }
  tasks.isolated(limits, () => @output(memory)) catch Mistake(mistake) {
    expect mistake.message.ends_with("narrow the puzzle or raise --memory")
    return none
  }
}

// Raises the memory a little at a time, until the run goes ahead. More then changes nothing, and a
// draft can be checked with no more, or run again with its goal.
fn Run.try_each_memory(self) {
  var memory = 1
  while @output_within(memory) is none {
    memory += memory / 4 + 1
    expect memory <= default_megabytes
  }

  output = @output(memory)
  expect @output(memory + 1) == output and @output(Int.max_value()) == output
  if @settings is not none {
    expect Run { source: output }.output(memory).contains("\nAnswer: ")
  }

  if @settings is some(settings) and settings.goal is not none {
    expect Run { source: output, settings }.output(memory) == output
  }
}

const pair = "given x < y\nSam sees x + y\nPat sees x * y\n"

test "a check keeps within its memory, whatever it is that's large" {
  set_time_limit(120s)
  conditions = List.filled_by(40, at => "x != {at + 2}").join(" and ")
  source = each(
    "deal x from 1, 1..270000\ngiven x < 3\nask x",
    "deal x from joker, joker, 1..70000\ngiven x = 3\nask x",
    "choose x from 1..300000\ngiven 5 / (2 * x - 3) < 9\nA sees x * x\nask x\nA: I know x",
    "choose x, y from 0..800\n{pair}ask x, y\nPat: I don't know x + y",
    "choose x, y from 2..2000\n{pair}ask x, y\nPat: I don't know x + y",
    "choose x, y from 2..3500\n{pair}ask x * y\nnarrator: x = 2",
    "choose x, y from 2..3000\n{pair}ask x, y\nnarrator: Sam doesn't know x and {conditions}",
    "choose x, y from 1..500\nchoose z from 1..8\nA sees x, z\nB sees y, z\nask x\nA: I don't know y",
  )
  Run { source }.try_each_memory()
}

test "a check of rows that only have their ends keeps within 10 MB, or is refused" {
  run = Run {
    source: """
      choose x, y from 1..60000
      given y <= 5 or y > 59995
      Ann sees x + 2 * y
      ask x, y
      Ann: I know the answer
      """,
  }

  _ = run.output_within(10)
  expect run.output(default_megabytes).contains("since 8 answers are left")
}

test "a run keeps within its memory, wherever the worlds lie in their rows" {
  set_time_limit(120s)
  given = each(
    "y <= 5 or y > 59995",
    "y <= 40 or 30000 < y <= 30040 or y > 59960",
    "y <= 8 or 29 * x < y <= 29 * x + 8",
    "x <= 3 or y <= 8 or y > 59992",
  )
  view = each("x + y", "x + 2 * y", "x + 31 * y", "x - 3 * y", "x + (x % 4 + 1) * y")
  (round, settings) = each(ways_to_sweep)
  setup = "choose x from 1..2000\nchoose y from 1..60000\ngiven {given}\nA sees {view}\nask x"
  Run { source: "{setup}\n{round}", settings }.try_each_memory()
}

test "a check of many short rows with long strides keeps within 6 MB, or is refused" {
  draws = "choose x from 1..65000\nchoose y from 1..32"
  _ = Run {
    source: "{draws}\nA sees x + 262144 * y\nask x, y\nA: I know the answer",
  }.output_within(6)
}

test "a run keeps within its memory, however many rows it has and however long its strides" {
  set_time_limit(120s)
  (rows, width) = each((65_534, 8), (20_000, 32), (8000, 100))
  view = each("x + 2 * y", "x * y", "x + 200000 * y")
  (round, settings) = each(ways_to_sweep)
  setup = "choose x from 1..{rows}\nchoose y from 1..{width}\nA sees {view}\nask x"
  Run { source: "{setup}\n{round}", settings }.try_each_memory()
}

test "finding a few worlds keeps within its memory, however long their rows are" {
  (rows, width) = each((1, 4_000_000_000), (127, 33_554_433), (32_000, 131_073))
  (given, view) = (each("y < 5", "y = x or y = {width}"), each("x", "gcd(x, y)"))
  draws = "choose x from 1..{rows}\nchoose y from 1..{width}"
  Run { source: "{draws}\ngiven {given}\nA sees {view}\nask x, y" }.try_each_memory()
}

const ways_to_sweep: List<(Text, Settings?)> = [
  ("A: I know x, y", none),
  ("A: I know whether y % 2 = 0", none),
  ("A: I know x % 3", none),
  ("A wonders whether y % 2 = 0\nA wonders x, y\nB sees min(x, 2)", some(Settings { tries: 100 })),
]

test "a search keeps within its memory, whatever it is that's large" {
  set_time_limit(120s)
  crowd = List.filled_by(10, at => "P{at} sees x / {at + 2}\n").join("")
  (source, settings) = each(
    ("choose x, y from 0..400\n{pair}ask x, y", Settings { tries: 300 }),
    ("choose x, y from 2..1500\n{pair}Dee sees y - x\nask x, y", Settings {}),
    ("choose x, y from 2..40\n{pair}Dee sees y - x\nask x, y", Settings { tries: 300_000 }),
    ("choose x from 1..20\n{crowd}ask x", Settings { depth: 3 }),
  )
  Run { source, settings }.try_each_memory()
}

test "a run with a goal keeps within its memory, whether it searches or not" {
  set_time_limit(120s)
  (source, goal, tries) = each(
    ("choose x, y from 0..400\n{pair}ask x, y", "y > 9", 1500),
    ("choose x, y from 2..1500\n{pair}Dee sees y - x\nask x, y", "x % (y - x) != 1", 5000),
    ("choose x, y from 2..800\n{pair}ask x < y", "9 / (y - x) < 10", 1),
    ("choose x, y from 2..3000\n{pair}ask x, y\nnarrator: y = 3", "9 / (y - x) < 10", 1),
  )
  Run { source, settings: Settings { tries, goal } }.try_each_memory()
}

test "a run with hands keeps within its memory" {
  set_time_limit(120s)
  colors = "r, g, b, y, ".repeat(6)
  (source, settings) = each<(Text, Settings?)>(
    (
      "deal a[4] from 1..45\nA sees sum(a)\nB sees product(a)\nask a\nA: I don't know product(a)",
      none,
    ),
    ("deal a[3], b[3], c[3] from 1..11\nA sees b, c\nB sees a\nask b\nA: I don't know a", none),
    ("deal u[6], v[6], w[6] from {colors}r\nA sees v, w\nask u\nA: I don't know u", none),
    ("deal a[20] from {"1..5, ".repeat(16_000)}3\nask a", none),
    (
      "deal a[2] from 1..400\nSam sees sum(a)\nPat sees product(a)\nask a",
      some(Settings { tries: 300 }),
    ),
  )
  Run { source, settings }.try_each_memory()
}

test "the tables for a deck's hands are only made if they fit" {
  source = "deal a[2] from 1..92682\nask a"
  for memory in 1..=19 {
    limits = tasks.Limits { memory: (memory + scratch_megabytes) * 1_000_000 }
    fits = tasks.isolated(
      limits,
      () => puzzle_file.parse(source, Budget.new(memory)).deck_bytes > 0,
    ) catch Mistake(_) {
      false
    }

    expect fits == (memory >= 18)
  }
}
