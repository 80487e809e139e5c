// Writes a puzzle for its reader, and then its solution, a round at a time.
import unicode
import ./explanation
import ./judge { Judge }
import ./model { Model }
import ./puzzle { Draw, Puzzle, Round, View }
import ./scene { Scene, is_ending, nothing_leads_to_nothing }
import ./wording { and_list, counted, headed, indented, names_of, quote, value_of, values_of }
import ./world_set { WorldSet }

const max_table_rows = 12

// `ending` has the worlds that the whole dialogue leaves.
pub data Report { text: Text, has_one_answer: Bool, ending: Frozen<WorldSet> }

pub fn solve(model: Frozen<Model>) -> Report {
  // The ending is what the whole dialogue leaves, and the flag says whether it has just one answer.
  claim if succeeds {
    is_ending(result.ending.value, model.value)
      and result.has_one_answer
        == Scene { model: model.value, survivors: result.ending.value }.has_one_answer()
  }

  var text = pose(model.puzzle), judge = Judge.new(model, model.all_worlds())
  spec (start, rounds) = (judge.scene(), model.puzzle.dialogue)
  text.add("\nSolution\n--------\nThe setup allows {counted(judge.count, "world")}.\n")
  for index, round in model.puzzle.dialogue {
    invariant identical(judge.model, model) and start.leads_to(judge.survivors.value, rounds, index)

    text.add("\n{numbered(index + 1, spoken(model.puzzle, round) + take_step(edit judge, round))}")
    if judge.survivors.is_empty() {
      proof nothing_leads_to_nothing(start, judge.survivors.value, rounds, index + 1, rounds.size)
      text.add("\nThere's no answer, since step {index + 1} can't happen in any world.\n")
      return Report { text, has_one_answer: false, ending: judge.survivors }
    }
  }

  survivors = judge.survivors
  text.add("\n{conclusion(model, survivors)}\n")
  Report { text, has_one_answer: has_one_answer(model, survivors), ending: survivors }
}

fn has_one_answer(model: Model, survivors: WorldSet) -> Bool {
  proved require survivors.is_subset_of(model.worlds.all.value)
  claim result == Scene { model, survivors }.has_one_answer()

  model.answers().is_one_left(survivors)
}

// Plays a round, and describes its effect.
fn take_step(edit judge: Judge, round: Round) -> List<Text> {
  claim identical(judge.model, old judge.model)
  claim if succeeds { (old judge).scene().leaves(round, judge.survivors.value) }

  left = judge.after(round)
  lines = effect(edit judge, round, left)
  judge.advance(left)
  lines
}

fn pose(puzzle: Puzzle) -> Text {
  var text = ""
  if puzzle.title is some(title) { text.add("{title}\n{"=".repeat(title.char_count())}\n") }
  if not puzzle.story.is_empty() { text.add("{puzzle.story.join("\n")}\n\n") }
  for draw in puzzle.draws { text.add("{describe(draw)}\n") }
  for given in puzzle.givens { text.add("It's given that {given.text}.\n") }
  for character in puzzle.characters {
    text.add("{character.name} sees {names_of(character.sees)}.\n")
  }

  text.add("All of this is common knowledge, and everyone is truthful and reasons perfectly.\n\n")

  for index, round in puzzle.dialogue { text.add(numbered(index + 1, spoken(puzzle, round))) }
  if not puzzle.dialogue.is_empty() { text.add("\n") }
  text.add("Find {names_of(puzzle.question)}.\n")
  text
}

fn describe(draw: Draw) -> Text {
  verb = match (draw.method, draw.names.size) {
    (:deal, 1) if draw.names[0].hand_size is not none => "is dealt from"
    (_, 1) => "is one of"
    (:choose, _) => "are each one of"
    (:deal, _) => "are dealt from"
    (:pick, _) => "together are one of"
  }

  names = draw.names.map(name => if name.hand_size is some(size) {
    "{name.text} ({counted(size, "card")})"
  } else {
    name.text
  })

  "{and_list(names)} {verb} {draw.options}."
}

fn spoken(puzzle: Puzzle, round: Round) -> List<Text> {
  quotes = round.statements.map(statement => quote(puzzle, statement))
  if quotes.size == 1 { quotes } else { headed("At the same time:", quotes) }
}

// Describes how the round brought the judge's survivors down to those that are left.
fn effect(edit judge: Judge, round: Round, left: WorldSet) -> List<Text> {
  proved require left.lines_up_with(judge.survivors.value) and judge.scene().leaves(round, left)
  claim judge.is_at_moment_of(old judge)

  example = judge.survivors.first_outside(left) else return ["That rules nothing out."]
  count = left.count()
  var lines: List<Text> = [
    "That rules out {counted(judge.count - count, "world")}, and leaves {count.with_commas()}.",
  ]
  lines.append(explanation.why_ruled_out(edit judge, round, example))
  if 0 < count <= max_table_rows {
    lines.push("Still possible:")
    lines.append(table_of(judge.model, judge.model.puzzle.hidden, left))
  }

  lines
}

fn conclusion(model: Model, survivors: WorldSet) -> Text {
  answers = model.answers().one_of_each(survivors)
  if answers.count() == 1 and answers.first() is some(world) {
    return "Answer: {values_of(model, model.puzzle.question, world)}."
  }

  rows = table_of(model, model.puzzle.question, answers).join("\n")
  "The reader can't tell, since {counted(answers.count(), "answer")} are left.\n{rows}"
}

fn table_of(model: Model, view: View, worlds: WorldSet) -> List<Text> {
  var rows: List<List<Text>> = [view.parts.map(part => part.text)]
  for slot in worlds.slots() {
    if rows.size > max_table_rows { break }
    rows.push(view.parts.map(part => value_of(model, part, worlds.world_in(slot))))
  }

  var lines = unicode.format_table(rows, []).lines().map(line => copy line)
  if worlds.count() > max_table_rows {
    lines.push("and {(worlds.count() - max_table_rows).with_commas()} more")
  }

  indented(lines)
}

fn numbered(number: Int, lines: [Text]) -> Text {
  label = "{number}. "
  "{label}{lines.join("\n{" ".repeat(label.size)}")}\n"
}
