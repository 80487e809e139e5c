// A puzzle as its author wrote it.
import ./term { Term }

// Something that the author has to mend. It has no line if it's about the whole puzzle.
pub data Mistake { line: Int?, message: Text }

pub table Kind | noun: Str {
  number       | "a number"
  word         | "a word"
  condition    | "a condition"
}

// An expression that says nothing about knowledge, so it can be evaluated in one world by itself.
pub data Formula { term: Term, kind: Kind, text: Text, line: Int }
