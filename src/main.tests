// These tests run the real main on a simulated machine.
import server/scenarios { CommandResult, read_file, run_command }

const birthday: [u8] = embed "../puzzles/birthday.know"
const hats: [u8] = embed "../puzzles/hats.know"
const muddy: [u8] = embed "../puzzles/muddy.know"
const first_puzzle: [u8] = embed "../puzzles/neighbors.know"
const first_setup: [u8] = embed "../puzzles/neighbors_setup.know"
const stamps: [u8] = embed "../puzzles/stamps.know"
const sum_and_product: [u8] = embed "../puzzles/sum_and_product.know"

// Each NAME.txt is all that's printed for a puzzle, which is usually the NAME.know beside it.
const solved_files = embed "../test/solved/"

const neighbors = """
  choose a, b from 1..5
  given abs(a - b) = 1
  Ann sees a
  Bob sees b
  ask a, b

  """

const ladder =
  "deal a, b from 1..6\ngiven abs(a - b) = 1 and a != 6\nAnn sees a\nBob sees b\nask a, b\n"

const dates = """
  pick month, day from May 15, May 16, May 19, June 17, June 18, July 14, July 16, August 14, August 15, August 17
  Albert sees month
  Bernard sees day
  ask month, day

  Albert: I know that Bernard doesn't know the answer

  """

fn with_tool(scene: fn()) {
  files: List<(Str, [u8])> = [
    ("neighbors", neighbors),
    ("puzzles/neighbors.know", first_puzzle),
    ("puzzles/neighbors_setup.know", first_setup),
  ]
  scenarios.run(main, autostart: false, files: files, scene)
}

fn ends(result: CommandResult, exit_code: Int, ending: Str) -> Bool {
  result.exit_code == exit_code and result.stdout.ends_with(ending) and result.stderr.is_empty()
}

fn refusal(message: Str) -> CommandResult {
  CommandResult { exit_code: 2, stderr: "know: {message}\n" }
}

fn too_large(megabytes: Int) -> CommandResult {
  advice = "so narrow the puzzle or raise --memory"
  refusal("this is estimated to need more than {megabytes} MB of memory, {advice}")
}

fn is_mistake_on(line: Int, result: CommandResult) -> Bool {
  result.exit_code == 2
    and result.stdout.is_empty()
    and result.stderr.starts_with("know: line {line}: ")
}

fn solved_file(name: Str) -> Text {
  (_, bytes) = solved_files.first_where(file => file.0 == name) else panic("there's no such file")
  bytes.utf8_lossy()
}

fn check_case(name: Str) -> CommandResult {
  run_command("check -", input: solved_file("{name}.know"))
}

fn solution(name: Str, exit_code: Int = 0) -> CommandResult {
  CommandResult { exit_code, stdout: solved_file("{name}.txt") }
}

// README.md's first puzzle.

const readme: [u8] = embed "../README.md"

test "each example in README.md runs exactly as it's shown" with scenarios {
  examples = readme.utf8_lossy().split_text("```console\n$ ").map(rest => copy rest)[1..]
  expect examples.size == 3
  with_tool(() => {
    for example in examples {
      (command, some(shown)) = example.cut_text("```").0.cut('\n') else panic("it has no output")
      if command.strip_prefix("cat ") is some(path) {
        expect read_file(path) == shown
      } else {
        result = run_command(command.trim_prefix("tmp/know "))
        expect result.exit_code == 0 and result.stderr + result.stdout == shown
      }
    }
  })
}

// Checking a dialogue.

test "classic puzzles have their published answers" with scenarios {
  with_tool(() => {
    expect ends(run_command("check -", input: birthday), 0, "\nAnswer: month = July, day = 16.\n")
    expect ends(run_command("check -", input: hats), 0, "\nAnswer: front = red.\n")
    expect ends(
      run_command("check -", input: muddy),
      0,
      "\nAnswer: a = muddy, b = muddy, c = clean.\n",
    )
    expect ends(run_command("check -", input: stamps), 0, "\nAnswer: b = \{red, green}.\n")
    expect ends(run_command("check -", input: sum_and_product), 0, "\nAnswer: x = 4, y = 13.\n")
  })
}

test "a step has its count, an example and the worlds that are left" with scenarios {
  with_tool(() => {
    step = """
      2. Bernard: "Now I know the answer."
         That rules out 2 worlds, and leaves 3.
         For example, it can't be that month = July, day = 14:
           Bernard would see day = 14, and couldn't rule out month = August, day = 14.
         Still possible:
           month   day
           July    16
           August  15
           August  17
      """
    expect run_command("check -", input: birthday).stdout.contains("\n\n{step}\n\n")
  })
}

test "a dialogue that leaves no answer, or several, exits with 1" with scenarios {
  with_tool(() => {
    impossible =
      run_command("check -", input: "{neighbors}Ann: I know b\nAnn: I don't know b\nBob: I know a")
    expect ends(impossible, 1, "\nThere's no answer, since step 2 can't happen in any world.\n")

    ambiguous = run_command("check -", input: "{neighbors}Ann: I know b")
    expect ends(ambiguous, 1, "since 2 answers are left.\n  a  b\n  1  2\n  5  4\n")
    expect ends(
      run_command("check -", input: "choose x from 1..20\nask x"),
      1,
      "  12\n  and 8 more\n",
    )
    expect ends(run_command("check neighbors"), 1, "  5  4\n")
  })
}

test "a solution stops at the step that can't happen" with scenarios {
  with_tool(() => {
    expect check_case("speaking_in_turn") == solution("speaking_in_turn", exit_code: 1)
  })
}

test "division rounds down, and an earlier round keeps it from zero" with scenarios {
  with_tool(() => {
    expect check_case("negative_division") == solution("negative_division", exit_code: 1)
  })
}

test "`too` closes a `knows`" with scenarios {
  with_tool(() => {
    expect check_case("closed_by_too") == solution("closed_by_too")
  })
}

// Checking a dialogue about hands.

test "a hand of stamps has no order, so Bob can know his" with scenarios {
  with_tool(() => {
    expect run_command("check -", input: stamps) == solution("stamps")
  })
}

test "a lone hand is dealt, and a hand of one is printed as a hand" with scenarios {
  with_tool(() => {
    solved =
      run_command("check -", input: "deal a[3] from 2, 0, 1\ndeal b[1], c from 7, 7\nask a, b, c")
    expect solved.stdout.starts_with(
      "a (3 cards) is dealt from 2, 0, 1.\nb (1 card) and c are dealt from 7, 7.\n"
    )
    expect ends(solved, 0, "\nAnswer: a = \{2, 0, 1}, b = \{7}, c = 7.\n")
    expect run_command("check -", input: "title Bridge\ndeal a[13] from 1..52\nask a\n")
      == refusal("line 2: there are more than 4,294,967,294 worlds to number")
  })
}

test "three hands of four are dealt from thirteen cards, and added up" with scenarios {
  with_tool(() => {
    expect check_case("thirteen_cards") == solution("thirteen_cards")
  })
}

test "hands can be announced, and asked what they have" with scenarios {
  with_tool(() => {
    expect check_case("russian_cards") == solution("russian_cards")
  })
}

test "hands from different decks are compared, and keep their own deck's order" with scenarios {
  with_tool(() => {
    expect check_case("several_decks") == solution("several_decks", exit_code: 1)
  })
}

// Reading a file, and reporting its mistakes.

test "bad input exits with 2" with scenarios {
  with_tool(() => {
    expect run_command("check x") == refusal("\"x\": no such file or folder")
    expect run_command("check -", input: [0xff]) == refusal("the puzzle isn't UTF-8")
    expect run_command("check -", input: "{neighbors}given a = b")
      == refusal("no world meets all the givens")
    expect run_command("check -", input: "deal a, b from 1..3\ngiven a = b\nask a\n")
      == refusal("no world meets all the givens")
    expect run_command("check -", input: "{neighbors}Ann: I know c")
      == refusal("line 6: `c` isn't a value that's defined above")
    expect run_command("check -", input: "{neighbors}Cy sees a * 9223372036854775807")
      == refusal("line 6: `a * 9223372036854775807` doesn't fit in 64 bits in some world")
  })
}

test "the left side of an `and` doesn't protect what someone knows" with scenarios {
  with_tool(() => {
    input = "choose x from 0..2\nAnn sees x\nask x\nnarrator: x != 0 and Ann knows that 2 / x = 1\n"
    expect is_mistake_on(4, run_command("check -", input: input))
  })
}

test "a hand that's misused is reported with its line" with scenarios {
  with_tool(() => {
    setup = "deal a[2], b[2] from 1..6\nAnn sees a\n"
    expect run_command("check -", input: "{setup}ask b\nAnn: I know that a < b\n")
      == refusal("line 4: expected a number, but `a` is a hand")
    expect run_command("check -", input: "{setup}given a != \{1, 2, 3}\nask b\n")
      == refusal("line 3: `a` has 2 cards, but is compared with a hand of 3")
  })
}

test "the longest chains that a line can have are solved" with scenarios {
  with_tool(() => {
    setup = "choose x, y from 1..2\ngiven x <= y\nAnn sees x\nask x\n"
    wonders = "Ann wonders whether y{"+y".repeat(2490)} > 9  # Just 5,000 characters count.\n"
    expect run_command("check - --memory 1000", input: "{setup}{wonders}Ann: I know y")
      == run_command("check -", input: "{setup}Ann: I know y")

    for line in [
      "given 0 < y{"+y".repeat(2496)}",
      "Bob sees y{"*1".repeat(2496)}",
      "narrator: Ann knows y too{" or x = 2".repeat(995)}",
    ] {
      input = "{setup.replace("1..2", "-9..2")}{line}\nAnn: I know y"
      expect ends(run_command("check -", input: input), 0, "\nAnswer: x = 2.\n")
    }

    continued = "narrator: max(x{"+x".repeat(1300)},\n  y{"+y".repeat(1300)}) > 9"
    expect run_command("check -", input: setup + continued)
      == refusal("line 5: this line is too long, with more than 5,000 characters apart from spaces")
  })
}

test "a hyphen in a row isn't taken for a minus sign" with scenarios {
  input = """
    pick home, away from 3-0, 2-1
    Ann sees home + away
    ask home, away
    Ann: I know that home = 3

    """
  advice = "write `3-0` as `3 0`, or as `3 -0` if that's a minus sign"
  with_tool(() => {
    expect run_command("check -", input: input)
      == refusal("line 1: a row's values need a space between them, so {advice}")
  })
}

test "punctuation isn't taken for a card" with scenarios {
  with_tool(() => {
    dots = "deal a, b, c, d from A, 2, …, K\nAnn sees a, b, c\nask d\nAnn: I know that d = K\n"
    expect is_mistake_on(1, run_command("check -", input: dots))

    commas = "title Red，green，blue\nchoose a from red，green，blue\nask a\n"
    expect is_mistake_on(2, run_command("check -", input: commas))
  })
}

test "a story and a comment can have any punctuation, and a row a minus sign" with scenarios {
  with_tool(() => {
    expect check_case("punctuation_in_prose") == solution("punctuation_in_prose")
  })
}

test "a thousands separator is found in a list" with scenarios {
  with_tool(() => {
    input = "choose x from 500,1,000\nask x\nnarrator: x > 100\n"
    expect is_mistake_on(1, run_command("check -", input: input))
  })
}

test "a name's digits aren't the start of a number with a separator" with scenarios {
  with_tool(() => {
    expect check_case("digits_in_a_name") == solution("digits_in_a_name")
  })
}

test "01 is 1, 1,-100 is two cards, and G# is G and a comment" with scenarios {
  with_tool(() => {
    expect check_case("odd_cards") == solution("odd_cards", exit_code: 1)
  })
}

// Searching for a dialogue.

test "search prints what check prints for the draft" with scenarios {
  with_tool(() => {
    setup = "{neighbors}given a < 5\n"
    searched = run_command("search - --seed 7", input: setup)
    drafted = run_command("draft - --seed 7", input: setup)
    expect searched.exit_code == 0 and searched.stderr.starts_with("Tried ")
    expect run_command("check -", input: drafted.stdout)
      == CommandResult { stdout: searched.stdout }
    expect run_command("search neighbors --tries 3") == CommandResult {
      exit_code: 1,
      stderr: "know: tried 3 dialogues, and none left exactly one answer\n",
    }

    expect run_command("search neighbors --depth 4").exit_code == 2
  })
}

test "a puzzle that's already solved isn't drafted" with scenarios {
  with_tool(() => {
    expect run_command("draft -", input: "choose x from 1..3\nAnn sees x\nask x\nAnn: x > 2\n")
      == CommandResult {
        exit_code: 1,
        stderr: "know: the puzzle already has one answer, so there's nothing to add\n",
      }
  })
}

test "a dialogue is drafted for hands" with scenarios {
  with_tool(() => {
    input = "deal a[2], b[2] from 1..6\ngiven product(a) = sum(b)\nAnn sees sum(a)\nask a, b\n"
    drafted = run_command("draft - --rounds 1 --depth 1", input: input)
    expect drafted.exit_code == 0 and drafted.stdout == "{input}\nAnn: I know the answer\n"
  })
}

test "a search passes over a statement that would be nested too deeply" with scenarios {
  with_tool(() => {
    setup =
      "deal a[2] from 1..4\nSam sees sum(a)\nSam wonders whether {"not ".repeat(127)}a has 1\n"
    expect run_command("draft - --rounds 1", input: "{setup}ask sum(a)\n") == CommandResult {
      exit_code: 1,
      stderr: "know: tried 0 dialogues, and none left exactly one answer\n",
    }

    input = "{setup}Sam wonders a\nask sum(a)\n"
    drafted = run_command("draft - --rounds 1", input: input)
    expect drafted.exit_code == 0 and drafted.stdout == "{input}\nSam: I don't know a\n"
  })
}

// Searching with a goal.

test "a draft leads to its goal, and doesn't show it" with scenarios {
  rounds = """
    Ann: I don't know the answer
    meanwhile Bob: I don't know the answer
    Ann: I still don't know the answer
    meanwhile Bob: I still don't know the answer

    """
  with_tool(() => {
    drafted = run_command("draft - --goal 'a = 3 and b = 4' --rounds 2 --depth 1", input: ladder)
    expect drafted.exit_code == 0 and drafted.stdout == "{ladder}\n{rounds}"
    expect drafted.stderr == "Tried 32 dialogues, of which 1 reached the goal with one answer.\n"

    input = "deal a[2] from 1..4\nSam sees sum(a)\nSam wonders a\nask sum(a)\n"
    dealt = run_command("draft - --goal 'a = \{4, 1} or a = \{2, 3}' --rounds 1", input: input)
    expect dealt.exit_code == 0 and dealt.stdout == "{input}\nSam: I don't know a\n"
  })
}

test "a search leads to its goal, and doesn't show it" with scenarios {
  with_tool(() => {
    searched =
      run_command("search - --goal 'a * b = 12 and a < b' --rounds 2 --depth 1", input: ladder)
    expect searched.exit_code == 0 and searched.stdout == solution("ladder_with_goal").stdout
  })
}

test "nothing is added to a puzzle that already reaches its goal" with scenarios {
  with_tool(() => {
    whole =
      "{dates}Bernard: now I know the answer\nAlbert: now I know the answer too  # The last word.\n"
    goal = "--goal 'month = July and day = 16'"
    for input in [whole, whole.trim_end(), "\u{feff}{whole.replace("\n", "\r\n")} \n\n"] {
      expect run_command("draft - {goal}", input: input) == CommandResult { stdout: input }
      expect run_command("search - {goal}", input: input) == run_command("check -", input: input)
    }
  })
}

test "a goal that's lost, or isn't found, exits with 1" with scenarios {
  with_tool(() => {
    expect run_command("search - --goal 'month = June and day = 17'", input: dates)
      == CommandResult { exit_code: 1, stderr: "know: the goal can't be reached\n" }
    expect run_command("draft - --goal 'a = 3 and b = 4' --rounds 1 --depth 1", input: ladder)
      == CommandResult {
        exit_code: 1,
        stderr: "know: tried 8 dialogues, and none reached the goal with exactly one answer\n",
      }
  })
}

test "a second goal replaces the first" with scenarios {
  with_tool(() => {
    alone = run_command("draft - --goal a=3", input: ladder)
    expect alone.exit_code == 0
    expect run_command("draft - --goal a=2 --goal a=3", input: ladder) == alone

    input = "choose x from 1..3\nAnn sees x / 2\nask x\n"
    drafted = run_command("draft - --goal 'x = 2' --goal 'x = 1' --rounds 1", input: input)
    expect drafted.exit_code == 0 and drafted.stdout == "{input}\nAnn: I know the answer\n"
  })
}

test "a mistake in a goal has --goal in place of a line, and check takes no goal" with scenarios {
  with_tool(() => {
    expect run_command("draft - --goal 'Ann knows b'", input: ladder)
      == refusal("--goal: what someone knows can't be used here")
    for rounds in ["", "narrator: a = 3 and b = 4", "narrator: a = b"] {
      expect run_command("search - --goal 'b / (a - 1) = 2'", input: ladder + rounds)
        == refusal("--goal: `b / (a - 1) = 2` divides by zero in some world")
    }

    expect run_command("draft - --goal 'a = 3'", input: "{ladder}narrator: b / (a - 1) = 2")
      == refusal("line 6: `b / (a - 1) = 2` divides by zero in some world")

    checked = run_command("check - --goal 'a = 3'", input: ladder)
    expect checked.exit_code == 2 and checked.stdout.is_empty()
  })
}

// Keeping within --memory.

test "every command takes --memory, which is at least 1 and changes no output" with scenarios {
  with_tool(() => {
    for command in ["check", "search", "draft"] {
      none_at_all = run_command("{command} neighbors --memory 0")
      expect none_at_all.exit_code == 2 and none_at_all.stdout.is_empty()
      expect none_at_all.stderr.contains("at least 1")

      input = "{neighbors}given a < 5\n"
      usual = run_command("{command} -", input: input)
      expect not usual.stdout.is_empty()
      for megabytes in [1, Int.max_value()] {
        expect run_command("{command} - --memory {megabytes}", input: input) == usual
      }
    }
  })
}

test "decks that can be numbered but won't fit are refused" with scenarios {
  with_tool(() => {
    for command in ["check", "search", "draft"] {
      expect run_command("{command} -", input: "choose x from 1..1000000000, 0\nask x")
        == too_large(4000)
    }

    // Either of these would fit by itself.
    two = "choose x from 1..4000, 0\nchoose y from 1..4000, 0\ngiven x + y = 0\nask x"
    expect run_command("check - --memory 1", input: two) == too_large(1)
  })
}

test "a puzzle with too many worlds for its memory is refused" with scenarios {
  with_tool(() => {
    input = "choose x, y from 0..6000\ngiven x < y\nSam sees x + y\nPat sees x * y\nask x, y\n"
    for command in ["check", "search", "draft"] {
      expect run_command("{command} - --memory 100", input: input) == too_large(100)
    }
  })
}
