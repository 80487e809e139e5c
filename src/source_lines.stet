// Turns a file into the lines that src/puzzle_file.stet reads.
import unicode
import ./line { Line }
import ./misreading
import ./puzzle { Mistake }

// Returns each line with its number. It leaves out blank lines and comments, and makes every kind
// of space a plain one. Outside the title and the story, a line that ends with a comma is joined to
// the next.
//
// It fails at the first line that has a control character or would be misread. That's checked
// before the line is joined to another, so that the mistake has its own line's number.
pub fn checked_lines(source: Str) -> List<(Int, Text)> {
  var lines = List<(Int, Text)>(), is_continued = false
  for index, raw in source.trim_prefix("\u{feff}").lines() {
    number = index + 1
    check_printable(raw, number)

    spaced = unicode.split_where(raw, c => c.is_space()).join(" ")
    is_prose = not is_continued and Line.new(spaced, number).peek_name() is "title" | "story"
    text = (if is_prose { spaced[..] } else { spaced.cut('#').0 }).trim()
    if text.is_empty() { continue }
    if not is_prose { misreading.check(text, number) }

    if is_continued { lines[lines.size - 1].1.add(" {text}") } else { lines.push((number, text)) }

    is_continued = not is_prose and text.ends_with(",")
  }

  lines
}

fn check_printable(text: Str, line: Int) {
  for c in text.chars {
    if c != '\t' and c.is_unsafe_to_print() {
      fail Mistake { line, message: "this line has a control character" }
    }
  }
}
