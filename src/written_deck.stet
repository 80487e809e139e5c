// A deck as its author wrote it. A few characters can stand for billions of cards, so it can be
// counted without writing them out.
import ./line { Line }
import ./space { Deck, Range, SetupError, max_codes }

pub type Card = number(Int) | word(Text)

pub fn read_card(edit line: Line) -> Card {
  if line.eat_number() is some(number) {
    :number(number)
  } else {
    :word(line.name("a number or a word"))
  }
}

// `card_count` includes every copy of a card, and `distinct_count` just one.
pub type WrittenDeck {
  entries: List<Entry>,
  pub readonly card_count: Int,
  pub readonly distinct_count: Int,
}

// A part of a deck, as it's written. A lone number is a range of one.
type Entry = range(Range) | word(Text)

fn Entry.card_count(self) -> Int {
  if self is :range(range) { range.high - range.low + 1 } else { 1 }
}

pub fn WrittenDeck.read(edit line: Line) -> WrittenDeck {
  entries = read_entries(edit line)
  WrittenDeck {
    card_count: entries.sum(entry => entry.card_count()),
    distinct_count: distinct_count(entries),
    entries,
  }
}

fn read_entries(edit line: Line) -> List<Entry> {
  var entries = List<Entry>()
  while entries.is_empty() or line.eat(",") {
    match read_card(edit line) {
      :word(word) => entries.push(:word(word))
      :number(low) => if line.eat("..") {
        high = line.eat_number() else fail line.expected("a number")
        if high < low { fail line.mistake("{low}..{high} is empty") }
        if i128(high) - low >= max_codes { fail SetupError.too_many_worlds }
        entries.push(:range(Range { low, high }))
      } else {
        entries.push(:range(Range { low, high: low }))
      }
    }
  }

  entries
}

// Returns none unless the whole deck is one range.
pub fn WrittenDeck.as_run(self) -> Deck? {
  [:range(range)] = @entries else return none
  :run(range.low, @card_count)
}

pub fn WrittenDeck.has_words(self) -> Bool { @entries.any(entry => entry is :word(_)) }

fn distinct_count(entries: [Entry]) -> Int {
  (words, ranges) = words_and_ranges(entries)
  words.size + without_overlaps(ranges).sum(range => range.high - range.low + 1)
}

// Returns how many copies there are of each different card, in no particular order.
pub fn WrittenDeck.copies(self) -> List<Size> {
  (words, ranges) = words_and_ranges(@entries)
  (lows, highs) =
    (ranges.map(range => range.low).sorted(), ranges.map(range => range.high).sorted())
  var copies = words.values().map(count => Size(count))
  for range in without_overlaps(ranges) {
    for card in range.low..=range.high {
      copies.push(
        lows.partition_point(low => low <= card) - highs.partition_point(high => high < card)
      )
    }
  }

  copies
}

// Each word comes with how often it's there.
fn words_and_ranges(entries: [Entry]) -> (Map<Text, Int>, List<Range>) {
  var words = Map<Text, Int>(), ranges = List<Range>()
  for entry in entries {
    match entry {
      :word(word) => words.increment(word)
      :range(range) => ranges.push(range)
    }
  }

  (words, ranges)
}

fn without_overlaps(ranges: [Range]) -> List<Range> {
  var parts = List<Range>()
  for range in ranges.sorted_by(range => range.low) {
    highest = parts.last()?.high
    if highest is some(counted) and counted >= range.high { continue }
    low = if highest is some(counted) { max(range.low, counted + 1) } else { range.low }
    parts.push(Range { low, high: range.high })
  }

  parts
}

// Writes out every card, in order.
pub fn WrittenDeck.cards(self) -> List<Card> {
  var cards = List<Card>()
  for entry in @entries {
    match entry {
      :word(word) => cards.push(:word(word))
      :range(range) => for number in range.low..=range.high { cards.push(:number(number)) }
    }
  }

  cards
}
