// What the items mean, and when that stays the same.
part of agenda

// Some items, as they're read in one scene.
pub spec data Reading { scene: Scene, items: List<Item> }

pub spec fn Reading.is_true(self, item: Int, world: Int) -> Bool {
  opaque

  decreases item

  if not (0 <= item < @items.size) { return false }
  match @items[item] {
    :condition(formula, guard) => formula.term.value(@scene.model.worlds.assignment(world)) == 1
      and every literal in guard {
        literal.item < item and @is_true(literal.item, world) == literal.is_true
      }
    :conjunction(literals) => every literal in literals {
      literal.item < item and @is_true(literal.item, world) == literal.is_true
    }
    :doubts_whether(who, inner) => inner < item and any other: Int {
      @scene.is_rival(other, world, who) and @is_true(inner, other) != @is_true(inner, world)
    }
    :doubts_which(who, terms) => any other: Int {
      @scene.is_rival(other, world, who) and not @scene.model.worlds.look_same(terms, world, other)
    }
  }
}

pub spec fn Reading.meets(self, literal: Literal, world: Int) -> Bool {
  @is_true(literal.item, world) == literal.is_true
}

pub spec fn Reading.meets_all(self, literals: [Literal], world: Int) -> Bool {
  every literal in literals { @meets(literal, world) }
}

// Whether the world has survived, and the items begin with the agenda's. What's claimed of every
// such reading stays true as the agenda grows.
pub spec fn Reading.covers(self, agenda: Agenda, world: Int) -> Bool {
  begins_with(@items, agenda.items) and @scene.survivors.contains(world)
}

pub spec fn begins_with(items: [Item], first: [Item]) -> Bool {
  first.size <= items.size and every at in 0..first.size { items[at] == first[at] }
}

pub spec fn are_below(literals: [Literal], count: Int) -> Bool {
  every literal in literals { literal.item < count }
}

spec fn Item.refers_below(self, count: Int) -> Bool {
  match self {
    :condition(_, literals) | :conjunction(literals) => are_below(literals, count)
    :doubts_whether(_, inner) => inner < count
    :doubts_which(_, _) => true
  }
}

pub proof fn more_items_change_nothing(scene: Scene, items: [Item], more: [Item], count: Int) {
  require begins_with(more, items), 0 <= count <= items.size
  decreases count
  claim every item in 0..count {
    every world: Int {
      Reading { scene, items: more }.is_true(item, world)
        == Reading { scene, items }.is_true(item, world)
    }
  }

  if count > 0 { more_items_change_nothing(scene, items, more, count - 1) }
}

pub proof fn lasting_stays_false(agenda: Agenda, item: Size, scene: Scene, left: WorldSet) {
  spec (before, after) = (
    Reading { scene, items: agenda.items },
    Reading { scene: Scene { ..scene, survivors: left }, items: agenda.items },
  )

  require item < agenda.items.size, agenda.is_lasting(item), left.is_subset_of(scene.survivors)

  claim every world: Int {
    before.is_true(item, world) or not after.is_true(item, world)
  }
}

proof fn rivals_share_rivals(scene: Scene, who: Int, world: Int, rival: Int) {
  require scene.is_rival(rival, world, who)
  claim every other: Int {
    scene.is_rival(other, world, who) == scene.is_rival(other, rival, who)
  }
}

pub proof fn is_own_rival(scene: Scene, who: Int, world: Int) {
  claim scene.is_rival(world, world, who) == scene.survivors.contains(world)
}

// Whether a character can always tell if the fact is true.
spec fn is_evident(fact: Fact, who: Int) -> Bool {
  every scene: Scene {
    every world: Int {
      every rival: Int {
        if scene.survivors.contains(world) and scene.is_rival(rival, world, who) {
          scene.is_true(fact, rival) == scene.is_true(fact, world)
        }
      }
    }
  }
}

proof fn knowing_is_evident(fact: Fact, who: Int) {
  require fact is :knows(character, _) and character == who
  claim is_evident(fact, who)

  prove every scene: Scene {
    every world: Int {
      every rival: Int {
        if scene.survivors.contains(world) and scene.is_rival(rival, world, who) {
          scene.is_true(fact, rival) == scene.is_true(fact, world)
        }
      }
    }
  } by {
    rivals_share_rivals(scene, who, world, rival)
    is_own_rival(scene, who, world)
  }
}
