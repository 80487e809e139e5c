// How many bytes each part of a run is taken to need. DESIGN.md gives the same rule in words.
//
// The prices were measured, and rounded up. Nothing here may depend on the machine.
import ./agenda { Agenda, Item }
import ./algebra { Numbering }
import ./memory { Amount }
import ./model { Model }
import ./puzzle { Puzzle, Round, View }
import ./sieve
import ./sweep
import ./worlds { Worlds }

// These cover the lists and sets that a card passes through as its deck is written out.
const bytes_per_number_card = 150
const bytes_per_word_card = 400

// In rows, this is for each word of worlds. It covers the ten or so sets that any round may need.
const bytes_per_world = 40

// The census keeps a record of each piece of a row, even if it finds no world there.
const bytes_per_piece = 300

// Without rows, a view labels each world. It takes far more if its values have to be looked up.
const bytes_per_label = 4
const bytes_per_listed_label = 80

// For each row, a sieve has a track, a crossing on each core, and a result in each segment of a
// wave.
const bytes_per_track = 48
const bytes_per_crossing = 60
const bytes_per_sifted_word = 8

// Of `bytes_per_world`, this much is free while a sieve runs.
const spare_bytes_per_word = 16

// A sweep's table has a note for each label, and each of up to four cores makes a table of its own.
// A note of the sides that a group has shown takes one byte, and a note of its value is a u32.
const bytes_per_side_notes = 4
const bytes_per_value_note = 4

// A sliding sweep that notes values also keeps 48 bytes of windows for each 32 labels.
const window_bytes_per_label = 2

// A character can say three things about what another knows: that they do, that they don't, or
// that it's unclear whether they do.
const remarks_per_mind = 3

// A search keeps a few copies of each statement that it could make.
const bytes_per_statement = 2000
const bytes_per_character = 200

// A dialogue that has been tried also takes 8 bytes for each of its rounds.
const bytes_per_dialogue = 500
const bytes_per_finding = 100

// A search judges one dialogue on each core, and a sieve one segment. Both are taken to have this
// many.
const assumed_cores = 4

pub fn deck(card_count: Int, has_words: Bool) -> Amount {
  i128(card_count) * if has_words { bytes_per_word_card } else { bytes_per_number_card }
}

// For the table that numbers a deck's hands of one size, and its own list of the different cards.
pub fn hands(distinct_cards: Int, size: Int) -> Amount { 8 * i128(distinct_cards + 1) * (size + 3) }

// In rows, `count` is that of the words.
pub fn worlds(count: Int) -> Amount { bytes_per_world * count }

pub fn pieces(count: Int) -> Amount { bytes_per_piece * count }

// For the worlds, and the labels of these views.
pub fn setup(found: Worlds, views: [View]) -> Amount {
  match found.layout {
    :in_rows(grid) =>
      worlds(found.all.words.size) + 2 * bytes_per_label * grid.row_count * views.size
    :packed(codes) => worlds(codes.size)
      + codes.size * views.sum(view => {
        is_narrow = Numbering.of(view.terms(), found.space) is some(numbering)
          and numbering.limit <= codes.size
        if is_narrow { bytes_per_label } else { bytes_per_listed_label }
      })
  }
}

// For the costliest step in solving the puzzle, which is a round or else counting the answers.
pub fn solution(model: Model) -> Amount {
  var most: Amount = if model.answers() is :labeled(labels) { labels.limit } else { 0 }
  for round in model.puzzle.dialogue { most = max(most, judging(model, items_of([round]))) }

  most + handed_on_sets(model) * set_bytes(model)
}

// For the moves that `repertoire.moves` would list.
pub fn moves(puzzle: Puzzle, depth: Int) -> Amount {
  subjects = puzzle.characters.flat_map(who => if who.wonders.is_empty() {
    List.filled(1, 0)  // Their one subject is the answer, which is charged below.
  } else {
    who.wonders.map(subject => subject.text.size)
  })

  // Any subject may mention the answer.
  answer = puzzle.question.text().size
  one_of_each = subjects.sum(size => bytes_per_statement + bytes_per_character * (size + answer))
  i128(one_of_each) * statements_per_subject(puzzle.characters.size, depth)
}

// Returns at least as many statements as the moves make about any one subject.
fn statements_per_subject(speakers: Int, depth: Int) -> Int {
  alone = 2  // Its character says that they know it, or that they don't.

  // Most of a chorus know or most don't, and the odd one out is any speaker or nobody.
  in_choruses = 2 * (speakers + 1)

  // Nobody remarks on their own mind, so counting it leaves room for the shallower depths.
  nested = (remarks_per_mind * speakers).pow(depth - 1)
  alone + in_choruses + nested
}

// For the records of some dialogues, which have at most this many rounds.
pub fn dialogues(count: Int, rounds: Int) -> Amount {
  i128(count) * (bytes_per_dialogue + 8 * rounds)
}

// The judges of a search. `at_work` is for those that the cores are busy with.
pub type Judges {
  pub readonly at_work: Amount,
  item_count: Int,
  set_count: Int,
  set_bytes: Amount,
  table_bytes: Amount,
}

// `rounds` are all those that the search may try.
pub fn Judges.new(model: Model, rounds: [Round]) -> Judges {
  items = items_of(rounds)
  Judges {
    at_work: assumed_cores * (worlds(model.worlds.all.words.size) + judging(model, items)),
    item_count: items.size,
    set_count: 2 + handed_on_sets(model),
    set_bytes: set_bytes(model),
    table_bytes: largest_table(model, items),
  }
}

// For one that waits its turn with this many survivors. For each item it may keep a selection of
// groups, which is smaller than both a set and a table.
pub fn Judges.waiting(self, survivor_count: Int) -> Amount {
  set = min(@set_bytes, 8 * survivor_count)
  @set_count * set + @item_count * (min(set, @table_bytes) + bytes_per_finding)
}

fn items_of(rounds: [Round]) -> List<Item> {
  var agenda = Agenda.new()
  for round in rounds { _ = agenda.add_round(round) }
  agenda.items
}

// For judging these items at one moment. Only one sweep has its table at a time.
fn judging(model: Model, items: [Item]) -> Amount {
  largest_sieve = items.map(item => sieve_bytes(model, item)).max() else 0
  2 * items.size * set_bytes(model) + max(largest_table(model, items), largest_sieve)
}

// For the part of a sieve's lists that the worlds' price doesn't cover, as it does with long rows.
fn sieve_bytes(model: Model, item: Item) -> Amount {
  character = match item {
    :doubts_whether(who, _) => who
    :doubts_which(who, terms) if model.subject(who, terms) is :separate => who
    else => return 0
  }

  steps = model.groups_of(character).strides() else return 0
  (segments, words) = (steps.limit.ceil_div(sieve.segment_size), model.worlds.all.words.size)
  per_row = bytes_per_track
    + bytes_per_crossing * min(segments, assumed_cores)
    + bytes_per_sifted_word * min(segments, sieve.wave_size)
  max(per_row * min(steps.grid.row_count, words) - spare_bytes_per_word * words, 0)
}

fn largest_table(model: Model, items: [Item]) -> Amount {
  items.map(item => table_bytes(model, item)).max() else 0
}

fn table_bytes(model: Model, item: Item) -> Int {
  (character, notes_values) = match item {
    :condition(_, _) | :conjunction(_) => return 0
    :doubts_whether(who, _) => (who, false)
    :doubts_which(who, terms) => (who, model.subject(who, terms) is :labeled(_))
  }

  groups = model.groups_of(character)
  :labeled(labels) = groups else return 0
  if notes_values {
    tables = sweep.part_count(model.worlds.all, labels.limit)
    (bytes_per_value_note * tables + window_bytes_per_label) * labels.limit
  } else if groups.strides() is none {
    bytes_per_side_notes * labels.limit
  } else {
    0  // A sieve only has notes for a few segments at a time.
  }
}

// A doubt in a view that takes strides is kept from one round to the next.
fn handed_on_sets(model: Model) -> Int {
  2 * model.puzzle.inquiries().count(((who, _)) => model.groups_of(who).strides() is not none)
}

fn set_bytes(model: Model) -> Amount { 4 * model.worlds.all.words.size }
