// The memory that a run may take. src/estimate.stet says what each part of a run is charged.
import ./puzzle { Mistake }

pub type Megabytes = Int where it >= 1
pub const default_megabytes = 4000

// An estimate, or what --memory allows, can be too large for 64 bits.
pub type Amount = i128

// Other modules can't see how much is left, so all that it can do to a run is to stop it.
pub type Budget { megabytes: Megabytes, bytes_left: Amount }

pub fn Budget.new(megabytes: Megabytes = default_megabytes) -> Budget {
  Budget { megabytes, bytes_left: i128(megabytes) * 1_000_000 }
}

// Refuses the run unless there's room for this many bytes, which it will free again.
pub fn Budget.need(self, bytes: Amount) {
  claim fails == (bytes > @bytes_left)

  if bytes > @bytes_left {
    estimate = "this is estimated to need more than {@megabytes} MB of memory"
    fail Mistake { line: none, message: "{estimate}, so narrow the puzzle or raise --memory" }
  }
}

// The same, for bytes that it keeps.
pub fn Budget.spend(edit self, bytes: Amount) {
  claim fails == (bytes > old @bytes_left)
  claim if succeeds { @bytes_left == old @bytes_left - bytes }

  @need(bytes)
  @bytes_left -= bytes
}
