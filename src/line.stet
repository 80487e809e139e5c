// Reads the tokens of one line of a puzzle.
import scan
import ./puzzle { Mistake }

const digits = ascii_set("0123456789")
const digits_and_commas = ascii_set("0123456789,")

pub type Line { input: scan.Scanner, pub readonly number: Int }

pub fn Line.new(text: Str, number: Int) -> Line { Line { input: scan.new(text), number } }

// Returns the name or keyword that comes next, or "" if none does.
pub fn Line.peek_name(self) -> Text {
  var ahead = copy @input
  if ahead.skip_to_token() is some(first) and first.is_digit() { return "" }
  ahead.eat_chars_while(can_be_in_name)
}

fn can_be_in_name(c: Char) -> Bool {
  c is 'a'..='z' | 'A'..='Z' | '0'..='9' | '_' | '\'' or Int(c) > 127
}

// Consumes the next name, which has to be there. `what` describes it, in case it isn't.
pub fn Line.name(edit self, what: Str) -> Text {
  name = @peek_name()
  if name.is_empty() { fail @expected(what) }
  @need(name)
  name
}

pub fn Line.eat_name(edit self, name: Str) -> Bool { @peek_name() == name and @eat(name) }

// Consumes a piece of punctuation, if it comes next.
pub fn Line.eat(edit self, symbol: Str) -> Bool { @input.eat_token(symbol) }

pub fn Line.need(edit self, symbol: Str) {
  if not @eat(symbol) { fail @expected("`{symbol}`") }
}

pub fn Line.need_name(edit self, name: Str) {
  if not @eat_name(name) { fail @expected("`{name}`") }
}

// Consumes a number, with its minus sign, if one comes next.
pub fn Line.eat_number(edit self) -> Int? {
  start = @mark()
  if not (@input.rest.trim_prefix("-").get(0) is some(first) and first.is_digit()) { return none }
  _ = @input.eat("-")
  @input.skip_while(digits)
  text = @text_since(start)
  number = text.to_int() else fail @mistake("{text} doesn't fit in 64 bits")
  number
}

// Skips to the next number, and consumes all of the digits and commas from there. A name's digits
// aren't a number.
pub fn Line.next_numerals(edit self) -> Str? {
  while @input.peek() is some(c) {
    if c.is_digit() { return @input.eat_while(digits_and_commas) }
    if @input.eat_chars_while(can_be_in_name).is_empty() { _ = @input.next() }
  }

  none
}

pub fn Line.eat_rest(edit self) -> Text { @input.eat_until('\n').trim() }

pub fn Line.is_at_space(self) -> Bool { @input.rest.starts_with(" ") }

pub fn Line.is_at_end(self) -> Bool { @input.rest.is_blank() }

pub fn Line.need_end(self) {
  if not @is_at_end() { fail @expected("the end of the line") }
}

// Returns where the next token starts, for `text_since`.
pub fn Line.mark(edit self) -> Size {
  _ = @input.skip_to_token()
  @input.offset()
}

// Catches up with a copy that has read further.
pub fn Line.advance_to(edit self, mark: Size) {
  while @input.offset() < mark { _ = @input.next() }
}

pub fn Line.text_since(self, start: Size) -> Text { @input.text_since(start).trim() }

pub fn Line.mistake(self, message: Str) -> Mistake { Mistake { line: @number, message } }

pub fn Line.expected(self, what: Str) -> Mistake {
  rest = @input.rest.trim()
  found = if rest.is_empty() { "the line ends" } else { "found `{rest.first_bytes(30)}`" }
  @mistake("expected {what}, but {found}")
}
