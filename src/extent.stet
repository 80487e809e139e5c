// Says in which of the survivors something is true.
import ./sliding { Selection }
import ./world_set { WorldSet }

pub type Extent = nowhere | everywhere | only(Subset)

// A selection just says which groups it has, which takes far less memory than their worlds.
pub type Subset = stored(Frozen<WorldSet>) | selected(Frozen<Selection>)

// This only means anything for a survivor.
pub spec fn Extent.contains(self, world: Int) -> Bool {
  match self {
    :nowhere => false
    :everywhere => true
    :only(:stored(worlds)) => worlds.contains(world)
    :only(:selected(_)) => false
  }
}

pub spec fn Extent.suits(self, survivors: WorldSet) -> Bool {
  if self is :only(:stored(worlds)) { worlds.is_cut_from(survivors) } else { true }
}

// `worlds` has to be cut down from the survivors.
pub fn Extent.of(take worlds: WorldSet, survivors: WorldSet) -> Extent {
  if worlds.is_empty() { return :nowhere }
  if worlds.words == survivors.words { :everywhere } else { :only(:stored(Frozen.of(worlds))) }
}

// Keeps just those of some survivors that are in the extent, or just those that aren't.
pub fn Extent.narrow(self, edit worlds: WorldSet, is_in: Bool) {
  claim every slot in 0..32 * worlds.words.size {
    if worlds.is_set(slot) { (old worlds).is_set(slot) }
  }

  match self {
    :nowhere | :everywhere => if (self is :everywhere) != is_in { worlds.clear() }
    :only(:stored(own)) if own.words.size == worlds.words.size => worlds.narrow(own, is_in)
    :only(:stored(own)) => worlds.narrow(worlds.shared_with(own), is_in)
    :only(:selected(groups)) => worlds.narrow_by(is_in, places => groups.masks_at(places))
  }
}
