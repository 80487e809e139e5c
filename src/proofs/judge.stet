// When a finding is right, and why it stays so when it's handed on.
part of judge

// Whether the extent has just the survivors in which the item is true.
spec fn is_extent_of(extent: Extent, item: Int, reading: Reading) -> Bool {
  opaque
  extent.suits(reading.scene.survivors) and every world: Int {
    if reading.scene.survivors.contains(world) {
      extent.contains(world) == reading.is_true(item, world)
    }
  }
}

spec fn is_set_of(worlds: WorldSet, item: Int, reading: Reading) -> Bool {
  worlds.lines_up_with(reading.scene.survivors) and every world: Int {
    worlds.contains(world)
      == (reading.scene.survivors.contains(world) and reading.is_true(item, world))
  }
}

// Whether the character would know the whole world if they knew the terms' values.
spec fn is_decisive(model: Model, who: Int, terms: [Term]) -> Bool {
  opaque
  model.is_subject(:separate, who, terms)
}

spec fn has_rival(scene: Scene, who: Int, world: Int) -> Bool {
  any other: Int { other != world and scene.is_rival(other, world, who) }
}

// Whether `within` has every survivor that has a rival.
spec fn has_all_doubts(within: WorldSet, scene: Scene, who: Int) -> Bool {
  within.is_cut_from(scene.survivors) and every world: Int {
    if scene.survivors.contains(world) and has_rival(scene, who, world) { within.contains(world) }
  }
}

spec fn has_lost_rival(lost: [Int], model: Model, who: Int, world: Int) -> Bool {
  any other: Int {
    lost.has(other)
      and model.worlds.all.contains(other)
      and model.worlds.look_same(model.sight(who), world, other)
  }
}

// Whether each world of `within` still has a rival, or had one that's listed.
spec fn explains_losses(lost: [Int], within: WorldSet, scene: Scene, who: Int) -> Bool {
  every world: Int {
    if within.contains(world) {
      has_rival(scene, who, world) or has_lost_rival(lost, scene.model, who, world)
    }
  }
}

spec fn is_outdated_doubt(within: WorldSet, lost: List<Int>?, item: Int, reading: Reading) -> Bool {
  opaque
  0 <= item < reading.items.size
    and reading.items[item] is :doubts_which(who, terms)
    and is_decisive(reading.scene.model, who, terms)
    and has_all_doubts(within, reading.scene, who)
    and if lost is some(few) { explains_losses(few, within, reading.scene, who) } else { true }
}

spec fn Finding.is_right(self, item: Int, reading: Reading) -> Bool {
  opaque
  match self {
    :pending => true
    :settled(extent) => is_extent_of(extent, item, reading)
    :expanded(extent, worlds) =>
      is_extent_of(extent, item, reading) and is_extent_of(:only(:stored(worlds)), item, reading)
    :outdated(within, lost) => is_outdated_doubt(within.value, lost, item, reading)
  }
}

spec fn are_right(findings: [Finding], reading: Reading) -> Bool {
  findings.size <= reading.items.size
    and every item in 0..findings.size { findings[item].is_right(item, reading) }
}

// Whether a set from an earlier moment says where a plain condition holds.
spec fn is_truth_of(worlds: WorldSet, item: Int, reading: Reading) -> Bool {
  opaque
  scene = reading.scene
  0 <= item < reading.items.size
    and reading.items[item] is :condition(formula, [])
    and scene.survivors.is_stored_within(worlds)
    and every world: Int {
      if scene.survivors.contains(world) {
        worlds.contains(world) == (formula.term.value(scene.model.worlds.assignment(world)) == 1)
      }
    }
}

spec fn Judge.reading(self) -> Reading { Reading { scene: @scene(), items: @agenda.items } }

// The reading once just these worlds are left.
spec fn Judge.reading_of(self, left: WorldSet) -> Reading {
  Reading { scene: Scene { model: @model.value, survivors: left }, items: @agenda.items }
}

spec fn Judge.has_agenda_of(self, other: Judge) -> Bool {
  @is_at_moment_of(other) and identical(@agenda, other.agenda)
}

proof fn findings_outlast_agenda(judge: Judge, items: [Item]) {
  require begins_with(items, judge.agenda.items)

  spec reading = Reading { scene: judge.scene(), items }
  claim are_right(judge.findings, reading)
  claim every item, worlds in judge.truths { is_truth_of(worlds.value, item, reading) }

  more_items_change_nothing(judge.scene(), judge.agenda.items, items, judge.agenda.items.size)
}

// A survivor's group is its rivals.
proof fn groups_are_rivals(scene: Scene, groups: Groups, who: Int) {
  require scene.survivors.is_subset_of(scene.model.worlds.all.value),
    groups.are_for(scene.model.sight(who), scene.model.worlds)
  claim groups.aspect().suits(scene.survivors)
  claim every world: Int {
    every other: Int {
      if scene.survivors.contains(world) {
        scene.is_rival(other, world, who)
          == (scene.survivors.contains(other)
            and groups.aspect().of(other) == groups.aspect().of(world))
      }
    }
  }
}

proof fn doubt_is_a_rival(reading: Reading, item: Int, who: Int, terms: [Term]) {
  spec scene = reading.scene

  require scene.survivors.is_subset_of(scene.model.worlds.all.value),
    is_decisive(scene.model, who, terms)
  require 0 <= item < reading.items.size,
    reading.items[item] is :doubts_which(character, asked) and character == who and asked == terms

  claim every world: Int {
    if scene.survivors.contains(world) {
      reading.is_true(item, world) == has_rival(scene, who, world)
    }
  }
}

spec fn asks_for_world(item: Int, reading: Reading) -> Bool {
  0 <= item < reading.items.size
    and reading.items[item] is :doubts_which(who, terms)
    and is_decisive(reading.scene.model, who, terms)
}

proof fn settled_has_lost_nothing(doubted: WorldSet, item: Int, reading: Reading) {
  require reading.scene.survivors.is_subset_of(reading.scene.model.worlds.all.value),
    asks_for_world(item, reading),
    is_set_of(doubted, item, reading)
  claim is_outdated_doubt(doubted, some(List<Int>()), item, reading)

  if reading.items[item] is :doubts_which(who, terms) {
    doubt_is_a_rival(reading, item, who, terms)
  }
}

proof fn losses_are_explained(
  lost: [Int],
  within: WorldSet,
  left: WorldSet,
  earlier: [Int],
  doubted: WorldSet,
  scene: Scene,
  who: Int,
) {
  require scene.survivors.is_subset_of(scene.model.worlds.all.value),
    has_all_doubts(doubted, scene, who),
    explains_losses(earlier, doubted, scene, who)
  require within.is_subset_of(doubted)
  require every world: Int {
    lost.has(world)
      == (earlier.has(world) or (doubted.contains(world) and not left.contains(world)))
  }

  claim explains_losses(lost, within, Scene { ..scene, survivors: left }, who)

  rivals_are_doubted(doubted, scene, who)
}

proof fn rivals_are_doubted(within: WorldSet, scene: Scene, who: Int) {
  require has_all_doubts(within, scene, who)
  claim every world: Int {
    every other: Int {
      if within.contains(world) and scene.is_rival(other, world, who) { within.contains(other) }
    }
  }
}

// Sweeping just the worlds that were in doubt finds all that still are.
proof fn rivals_are_within(within: WorldSet, scene: Scene, groups: Groups, who: Int) {
  require scene.survivors.is_subset_of(scene.model.worlds.all.value),
    groups.are_for(scene.model.sight(who), scene.model.worlds)
  require has_all_doubts(within, scene, who)

  spec question = Question { survivors: within, seen: groups.aspect(), asked: :whole_world }
  claim question.is_well_posed()
  claim every world: Int {
    if within.contains(world) { question.is_open_in(world) == has_rival(scene, who, world) }
  }
}

proof fn truth_lasts(worlds: WorldSet, item: Int, reading: Reading, left: WorldSet) {
  require is_truth_of(worlds, item, reading),
    left.is_subset_of(reading.scene.survivors),
    left.is_stored_within(reading.scene.survivors)
  claim is_truth_of(worlds, item, Reading {
    ..reading,
    scene: Scene { ..reading.scene, survivors: left },
  })
}
