// How many bytes each part of a run is taken to need. README.md gives the same rule in words.
//
// The prices were measured, and rounded up. Nothing here may depend on the machine.
import ./agenda { Agenda, Item }
import ./algebra { Numbering }
import ./memory { Amount }
import ./model { Model }
import ./puzzle { Round, View }
import ./sweep
import ./worlds { Worlds }

// These cover the lists and sets that a card passes through as its deck is written out.
const bytes_per_number_card = 150
const bytes_per_word_card = 400

// In rows, this is for each word of worlds. It covers the ten or so sets that any round may need.
const bytes_per_world = 40

// Without rows, a view labels each world. It takes far more if its values have to be looked up.
const bytes_per_label = 4
const bytes_per_listed_label = 80

pub fn deck(card_count: Int, has_words: Bool) -> Amount {
  i128(card_count) * if has_words { bytes_per_word_card } else { bytes_per_number_card }
}

// In rows, `count` is that of the words.
pub fn worlds(count: Int) -> Amount { bytes_per_world * count }

// For the worlds, and the labels of these views.
pub fn setup(found: Worlds, views: [View]) -> Amount {
  match found.layout {
    :in_rows(grid) =>
      worlds(found.all.words.size) + 2 * bytes_per_label * grid.row_count * views.size
    :packed(codes) => worlds(codes.size)
      + codes.size * views.sum(view => {
        is_narrow = Numbering.of(view.terms(), found.space) is some(numbering)
          and numbering.limit <= codes.size
        if is_narrow { bytes_per_label } else { bytes_per_listed_label }
      })
  }
}

// For the costliest step in solving the puzzle, which is a round or else counting the answers.
pub fn dialogue(model: Model) -> Amount {
  var most: Amount = if model.answers() is :labeled(labels) { labels.limit } else { 0 }
  for round in model.puzzle.dialogue { most = max(most, Workload.of(model, [round]).bytes(model)) }

  most + handed_on_sets(model) * set_bytes(model)
}

// What it takes to judge some rounds at one moment. Only one sweep has its table at a time.
type Workload { item_count: Int, table_bytes: Int }

fn Workload.of(model: Model, rounds: [Round]) -> Workload {
  var agenda = Agenda.new()
  for round in rounds { _ = agenda.add_round(round) }

  Workload {
    item_count: agenda.items.size,
    table_bytes: agenda.items.map(item => table_bytes(model, item)).max() else 0,
  }
}

fn Workload.bytes(self, model: Model) -> Amount {
  2 * @item_count * set_bytes(model) + @table_bytes
}

fn table_bytes(model: Model, item: Item) -> Int {
  (character, notes_values) = match item {
    :condition(_, _) | :conjunction(_) => return 0
    :doubts_whether(who, _) => (who, false)
    :doubts_which(who, terms) => (who, model.subject(who, terms) is :labeled(_))
  }

  groups = model.groups_of(character)
  :labeled(labels) = groups else return 0
  if notes_values {
    (2 + 4 * sweep.part_count(model.worlds.all, labels.limit)) * labels.limit
  } else if groups.strides() is none {
    4 * labels.limit
  } else {
    0  // A sieve only has notes for a few segments at a time.
  }
}

// A doubt in a view that takes strides is kept from one round to the next.
fn handed_on_sets(model: Model) -> Int {
  2 * model.puzzle.inquiries().count(((who, _)) => model.groups_of(who).strides() is not none)
}

fn set_bytes(model: Model) -> Amount { 4 * model.worlds.all.words.size }
