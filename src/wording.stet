// Puts worlds, views and statements into the reader's words.
import ./model { Model }
import ./puzzle { Formula, Puzzle, Statement, View }

// Returns "a", "a and b" or "a, b and c".
pub fn and_list(items: [Text]) -> Text {
  if items.size < 2 { return items.join("") }
  "{items[..items.size - 1].join(", ")} and {items[items.size - 1]}"
}

pub fn counted(count: Int, noun: Str) -> Text {
  "{count.with_commas()} {noun}{if count == 1 { "" } else { "s" }}"
}

pub fn names_of(view: View) -> Text {
  if view.parts.is_empty() { return "nothing" }
  and_list(view.parts.map(part => if part.kind is :condition {
    "whether {part.text}"
  } else {
    part.text
  }))
}

pub fn value_of(model: Model, formula: Formula, world: Int) -> Text {
  value = model.worlds.value_in(world, formula)
  match formula.kind {
    :number | :word => card_text(model.puzzle, value, formula.kind is :word)
    :condition => "{value == 1}"
    :hand(holding) => {
      cards = holding.cards(value).map(card => card_text(model.puzzle, card, holding.has_words))
      "\{{cards.join(", ")}}"
    }
  }
}

fn card_text(puzzle: Puzzle, card: Int, is_word: Bool) -> Text {
  if is_word { puzzle.words.key_at(card) } else { "{card}" }
}

// Returns, for example, "x = 4, y = 13".
pub fn values_of(model: Model, view: View, world: Int) -> Text {
  if view.parts.is_empty() { return "nothing" }
  equations = view.parts.map(part => {
    "{part.text} {if part.kind is :condition { "is" } else { "=" }} {value_of(model, part, world)}"
  })

  equations.join(", ")
}

pub fn quote(puzzle: Puzzle, statement: Statement) -> Text {
  name = statement.speaker.map(speaker => copy puzzle.characters[speaker].name) else "The narrator"
  (first, _) = statement.text.cut(' ')

  // Any other first word may be a name, whose case matters.
  if first is "now" | "not" { return "{name}: \"N{statement.text[1..]}.\"" }
  "{name}: \"{statement.text}.\""
}

pub fn indented(lines: [Text]) -> List<Text> { lines.map(line => "  {line}") }

pub fn headed(take heading: Text, lines: [Text]) -> List<Text> { [heading] + indented(lines) }
