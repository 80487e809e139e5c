// How many bytes each part of a run is taken to need. README.md gives the same rule in words.
//
// The prices were measured, and rounded up. Nothing here may depend on the machine.
import ./memory { Amount }

// These cover the lists and sets that a card passes through as its deck is written out.
const bytes_per_number_card = 150
const bytes_per_word_card = 400

pub fn deck(card_count: Int, has_words: Bool) -> Amount {
  i128(card_count) * if has_words { bytes_per_word_card } else { bytes_per_number_card }
}
