import ./puzzle_file { mistake_in, parse, world_count }

test "a # starts a comment even within a card" {
  expect parse("choose n from C, F♯, G#, A\nask n").words.keys() == ["C", "F♯", "G"]
}

test "a right-to-left mark is refused, even in a story" {
  expect mistake_in("story Once\u{200f}") == "1: this line has a control character"
}

test "a no-break space doesn't make another card" {
  expect world_count("deal a, b, c from red, red, red, white,\u{a0}white\nask a") == 7
}

// Each card is there twice, so telling two copies apart would add worlds.
const twins = "deal a, b from red, red, 7, 7,\n  café, café, ♥, ♥\ngiven a != red\nask a"

test "any kind of space, anywhere, is just a space" {
  space = each("\t", "\u{a0}", "\u{2009}", "\u{202f}", "\u{3000}")
  pieces = twins.split(' ').list()
  at = each(1..pieces.size)
  expect world_count(pieces[..at].join(" ") + space + pieces[at..].join(" ")) == 12
}

test "a file that looks the same has the same worlds, or is refused" {
  var copies: List<Text> = [twins.replace("é, ♥", "e\u{301}, ♥")]
  for unseen in ["\u{ad}", "\u{200b}", "\u{200d}", "\u{2060}", "\u{fe0f}", "\u{feff}"] {
    copies.push(twins.replace(",\n", ",\n{unseen},\n"))
    for at in 0..=twins.size {
      before = twins.first_bytes(at)
      copies.push("{before}{unseen}{twins[before.size..]}")
    }
  }

  for source in copies {
    count = world_count(source) catch Mistake { line: some(_), .. } { continue }
    expect count == 12
  }
}
