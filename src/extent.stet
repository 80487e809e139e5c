// Says in which of the survivors something is true.
import ./sliding { Selection }
import ./world_set { WorldSet }

pub type Extent = nowhere | everywhere | only(Subset)

// A selection just says which groups it has, which takes far less memory than their worlds.
pub type Subset = stored(Frozen<WorldSet>) | selected(Frozen<Selection>)

// This only means anything for a survivor.
pub spec fn Extent.contains(self, world: Int) -> Bool {
  match self {
    :nowhere => false
    :everywhere => true
    :only(:stored(worlds)) => worlds.contains(world)
    :only(:selected(groups)) => groups.contains(world)
  }
}

pub spec fn Extent.suits(self, survivors: WorldSet) -> Bool {
  if self is :only(:stored(worlds)) { worlds.is_cut_from(survivors) } else { true }
}

pub fn Extent.of(take worlds: WorldSet, survivors: WorldSet) -> Extent {
  proved require worlds.is_cut_from(survivors)
  claim result.suits(survivors) and result is not :only(:selected(_))
  claim every world: Int {
    if survivors.contains(world) { result.contains(world) == worlds.contains(world) }
  }

  if worlds.is_empty() { return :nowhere }
  if worlds.words == survivors.words { :everywhere } else { :only(:stored(Frozen.of(worlds))) }
}

// Keeps just those of some survivors that are in the extent, or just those that aren't.
pub fn Extent.narrow(self, edit worlds: WorldSet, is_in: Bool) {
  proved require if self is :only(:stored(own)) { worlds.is_stored_within(own) }
  claim worlds.lines_up_with(old worlds)
  claim every world: Int {
    worlds.contains(world) == ((old worlds).contains(world) and @contains(world) == is_in)
  }

  match self {
    :nowhere | :everywhere => if (self is :everywhere) != is_in { worlds.clear() }
    :only(:stored(own)) if own.words.size == worlds.words.size => {
      proof world_set.same_size_lines_up(worlds, own)
      worlds.narrow(own, is_in)
    }
    :only(:stored(own)) => worlds.narrow(worlds.shared_with(own), is_in)
    :only(:selected(groups)) => groups.narrow(edit worlds, is_in)
  }
}
