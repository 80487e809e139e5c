// Says what a sweep has to find. Only claims use this, and it's the same for every kind of sweep.
import ./extent { Extent }
import ./labels { Labels }
import ./steps { Steps }
import ./world_set { WorldSet }

part proofs/question

// Something about a world that can be seen or asked for.
pub spec type Aspect = whole_world | fact(holds: WorldSet) | labels(Labels) | steps(Steps)

pub spec fn Aspect.of(self, world: Int) -> Int {
  opaque
  match self {
    :whole_world => world
    :fact(holds) => Int(holds.contains(world))
    :labels(labels) => labels.label(world)
    :steps(steps) => steps.label(world)
  }
}

// Whether it was worked out for these worlds.
pub spec fn Aspect.suits(self, survivors: WorldSet) -> Bool {
  match self {
    :whole_world => true
    :fact(holds) => holds.is_cut_from(survivors)
    :labels(labels) => labels.suits(survivors)
    :steps(steps) => steps.grid.has_room_for(survivors)
  }
}

// Where is someone who has `seen` one thing in doubt about another?
pub spec data Question { survivors: WorldSet, seen: Aspect, asked: Aspect }

// It's open in a world if a survivor that looks the same has another answer.
pub spec fn Question.is_open_in(self, world: Int) -> Bool {
  any other: Int {
    @survivors.contains(other)
      and @seen.of(other) == @seen.of(world)
      and @asked.of(other) != @asked.of(world)
  }
}

pub spec fn Question.is_well_posed(self) -> Bool {
  opaque
  @seen.suits(@survivors) and @asked.suits(@survivors)
}

// Whether these are exactly the survivors in which it's open.
pub spec fn Question.is_open_just_in(self, doubted: WorldSet) -> Bool {
  doubted.lines_up_with(@survivors) and every world: Int {
    doubted.contains(world) == (@survivors.contains(world) and @is_open_in(world))
  }
}

// The same, for an extent.
pub spec fn Question.is_settled_by(self, doubted: Extent) -> Bool {
  doubted.suits(@survivors) and every world: Int {
    if @survivors.contains(world) { doubted.contains(world) == @is_open_in(world) }
  }
}
