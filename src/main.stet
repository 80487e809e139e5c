// The command line. This is the only module that reads or writes anything.
import cli
import io
import system
import ./goal { GoalMistake }
import ./memory { Budget, Megabytes, default_megabytes }
import ./model { Model }
import ./puzzle { Mistake }
import ./puzzle_file
import ./report
import ./search { Settings }
import ./setter { Generated, NoPuzzle }
import ./wording { counted }

const exit_unsolved = 1
const exit_bad_input = 2
const exit_lost_output = 3

// Sets and checks puzzles about what people know. A FILE of - is standard input.
type Command =
  // solve a puzzle step by step, and see if it has one answer
  | check(file: cli.FileOrDash, CheckSettings)
  // find a dialogue, and print the puzzle and its solution
  | search(file: cli.FileOrDash, Settings)
  | draft(file: cli.FileOrDash, Settings)  // find the same dialogue, and print FILE with it added

data CheckSettings {
  memory: Megabytes = default_megabytes,  // refuse a run that may need more than N megabytes
}

Command is cli.Cli
CheckSettings is cli.Cli

fn main() -> u8 {
  command = cli.read<Command>("know") catch e { return cli.report(e) }
  run(command) catch failure {
    match failure {
      io.Error(e) => complain(exit_bad_input, "{e}")
      Mistake { line: some(line), message } => complain(exit_bad_input, "line {line}: {message}")
      Mistake { line: none, message } => complain(exit_bad_input, message)
      GoalMistake { message } => complain(exit_bad_input, "--goal: {message}")
      NoPuzzle(reason) => complain(exit_unsolved, describe(reason))
    }
  }
}

fn run(command: Command) -> u8 {
  match command {
    :check(file, settings) => check(read_source(file), Budget.new(settings.memory))
    :search(file, settings) => print(generate(file, settings).solution.text, 0)
    :draft(file, settings) => print(generate(file, settings).source, 0)
  }
}

fn check(source: Str, budget: Budget) -> u8 {
  solution = report.solve(Model.new(puzzle_file.parse(source, budget), budget))
  print(solution.text, if solution.has_one_answer { 0 } else { exit_unsolved })
}

fn generate(file: cli.FileOrDash, settings: Settings) -> Generated {
  generated = setter.generate(read_source(file), settings)
  if generated.effort is some(effort) {
    tried = counted(effort.tried, "dialogue")
    feat = if settings.goal is none { "left" } else { "reached the goal with" }
    io.print_error("Tried {tried}, of which {effort.solved.with_commas()} {feat} one answer.")
  }

  generated
}

fn describe(reason: NoPuzzle) -> Text {
  match reason {
    :already_impossible => "the dialogue so far can't happen in any world"
    :already_solved => "the puzzle already has one answer, so there's nothing to add"
    :none_found(tried) => "tried {counted(tried, "dialogue")}, and none left exactly one answer"
    :goal_lost => "the goal can't be reached"
    :goal_missed(tried) =>
      "tried {counted(tried, "dialogue")}, and none reached the goal with exactly one answer"
  }
}

fn read_source(file: cli.FileOrDash) -> Text {
  reader = io.reader_or_stdin(file.path())
  reader.read_all().into_text() else fail Mistake { line: none, message: "the puzzle isn't UTF-8" }
}

fn print(text: Str, exit_code: u8) -> u8 {
  io.with_stdout(add => add(text)) catch e {
    return complain(exit_lost_output, "the output is incomplete: {e}")
  }

  exit_code
}

fn complain(exit_code: u8, message: Str) -> u8 {
  io.report(exit_code, "know: {system.unquoted_line(message)}")
}
