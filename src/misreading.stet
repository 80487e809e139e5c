// Refuses text that could be read, but not as its author meant it, and says what to write instead.
import ./line { Line }
import ./puzzle { Mistake }

// The text is one line of a file, with no comment. It isn't a title or a story.
pub fn check(text: Str, line: Int) {
  check_punctuation(text, line)
  check_commas(text, line)
}

// Any character outside ASCII would be read as part of a word, so an ellipsis would be a card.
fn check_punctuation(text: Str, line: Int) {
  for c in text.chars {
    advice = match c {
      '\u{2025}' | '\u{2026}' | '\u{22ef}' => "write out every value, or a range such as `2..10`"
      '\u{2010}'..='\u{2015}' | '\u{2212}' =>
        "write `-` for minus, `..` for a range of numbers, or `_` within a word"
      '\u{60c}' | '\u{3001}' | '\u{ff0c}' | '\u{ff1b}' => "write `,`"
      else => continue
    }

    fail Mistake { line, message: "in place of `{c}` (U+{Int(c).hex(4).upper_ascii()}), {advice}" }
  }
}

// A comma separates values, so 2,500 would be read as 2 and 500, whichever the author meant.
fn check_commas(text: Str, number: Int) {
  var line = Line.new(text, number)
  while line.next_numerals() is some(numerals) {
    var before = numerals[..0]
    for digits in numerals.split(',') {
      if not before.is_empty() and digits.size == 3 {
        fail line.mistake(advice_on_commas(numerals.trim_chars(","), "{before},{digits}"))
      }

      before = digits
    }
  }
}

// `pair` is the part of the numerals that's at fault.
fn advice_on_commas(numerals: Str, pair: Str) -> Text {
  if numerals.replace(",", "").to_int() is some(one) and one.with_commas() == numerals {
    list = numerals.replace(",", ", ")
    return "write `{numerals}` as `{one}` if it's one number, or else as `{list}`"
  }

  advice = "write each number without commas, and put a space after each comma between numbers"
  "`{pair}` may have a thousands separator, so {advice}"
}

// A `pick`'s row so far ends with `value`, which touches the one before it.
pub fn advice_on_touching(row: Str, value: Str) -> Text {
  (before, unsigned) = (row.trim_suffix(value), value.trim_prefix("-"))
  advice = "a row's values need a space between them, so write `{row}` as `{before} {unsigned}`"
  if value == unsigned {
    advice
  } else {
    "{advice}, or as `{before} {value}` if that's a minus sign"
  }
}
