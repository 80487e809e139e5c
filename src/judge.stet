// Works out in which worlds a statement could be made, and so which survive it.
import ./agenda { Agenda, Item, Literal }
import ./extent { Extent, Subset }
import ./model { Model }
import ./probe
import ./puzzle { Fact, Round }
import ./steps { Steps }
import ./tally { Cut, Tally }
import ./world_set { WorldSet }

// Judges any number of statements at one moment. Its survivors never change, so no statement can
// affect what the next one is judged against.
pub type Judge {
  pub readonly model: Frozen<Model>,
  pub readonly survivors: Frozen<WorldSet>,
  pub readonly count: Int,
  agenda: Frozen<Agenda>,
  findings: List<Finding> = [],                 // These are in the order of the agenda's items.
  truths: Map<Size, Frozen<WorldSet>> = Map(),  // Where plain conditions held when first evaluated.
}

// The survivors in which an item is true.
type Finding =
  | pending
  | settled(Extent)
  | expanded(Extent, worlds: Frozen<WorldSet>)  // A sweep has needed a selection's worlds.
  // Only these survivors were in doubt at an earlier moment. So were the `lost` worlds, which are
  // listed if they're few.
  | outdated(within: Frozen<WorldSet>, lost: List<Int>?)

// Returns the form that's quickest to read.
fn Finding.extent(self) -> Extent {
  match self {
    :settled(extent) => extent
    :expanded(_, worlds) => :only(:stored(worlds))
    :pending | :outdated(_, _) => panic("the item hasn't been settled")
  }
}

pub fn Judge.new(model: Frozen<Model>, take survivors: Frozen<WorldSet>) -> Judge {
  Judge { model, count: survivors.count(), survivors, agenda: Frozen.of(Agenda.new()) }
}

// Returns the judge of the next moment, when just these of the survivors are left.
pub fn Judge.next(self, take left: WorldSet) -> Judge {
  var findings = List.filled_by(@findings.size, item => @handed_on(item, left))
  survivors = Frozen.of(left.compacted())
  for edit finding in findings {
    if edit finding is :outdated(within, _) { within = Frozen.of(survivors.shared_with(within)) }
  }

  Judge {
    model: @model,
    count: survivors.count(),
    survivors,
    agenda: @agenda,
    findings,
    truths: copy @truths,
  }
}

// Moves on in a dialogue whose statements won't be judged again.
pub fn Judge.advance(edit self, take left: WorldSet) {
  @truths.clear()
  self = @next(left)
}

// Ruling worlds out never makes anyone less sure of a value. So a doubt that's gone stays gone, and
// one that's slow to sweep for only has to be looked at again where worlds were lost.
fn Judge.handed_on(self, item: Size, left: WorldSet) -> Finding {
  (doubted, lost) = match @findings[item] {
    :settled(:nowhere) if @agenda.is_lasting(item) => return :settled(:nowhere)
    :settled(:everywhere) => (@survivors, some(List<Int>()))
    :settled(:only(:stored(worlds))) => (worlds, some(List<Int>()))
    :outdated(worlds, gone) => (worlds, copy gone)
    else => return :pending
  }

  steps = @strides_for(item) else return :pending
  earlier = lost else return :outdated(doubted, none)
  most = probe.max_lookups(steps, left.count()) - earlier.size
  :outdated(doubted, doubted.few_outside(left, most).map(newly => earlier + newly))
}

// If the item asks whether a world is alone in a group of strided labels, returns those.
fn Judge.strides_for(self, item: Size) -> read Steps? {
  :doubts_which(character, view) = @agenda.items[item] else return none
  if @model.subject(character, view) is not :separate { return none }
  @model.groups_of(character).strides()
}

// Frees the findings that are whole sets of worlds, apart from those that can be handed on.
pub fn Judge.lighten(edit self) {
  for item in 0..@findings.size {
    @findings[item] = match @findings[item] {
      :expanded(extent, _) => :settled(extent)
      :settled(:only(:stored(_))) if @strides_for(item) is none => :pending
      else => continue
    }
  }
}

// Returns the worlds that survive all of the rounds, one after another.
pub fn play(
  model: Frozen<Model>,
  survivors: Frozen<WorldSet>,
  rounds: [Round],
) -> Frozen<WorldSet> {
  // A world that has been ruled out never comes back.
  tested claim if succeeds {
    every world in result.list() { survivors.has(world) }
  }

  var judge = Judge.new(model, survivors)
  for round in rounds {
    left = judge.after(round)
    judge.advance(left)
  }

  judge.survivors
}

// Returns the survivors in which every statement of the round could be made.
pub fn Judge.after(edit self, round: Round) -> WorldSet {
  literals = @prepare(round)
  @where_all(literals)
}

// The result serves for this judge, and for all that follow from it.
pub fn Judge.prepare(edit self, round: Round) -> List<Literal> {
  @agenda.edit_value(agenda => agenda.add_round(round))
}

// Returns the survivors that meet all of the literals.
pub fn Judge.where_all(edit self, literals: [Literal]) -> WorldSet {
  claim if succeeds {
    every slot: Int {
      if result.is_set(slot) { (old @survivors).is_set(slot) }
    }
  }

  for literal in literals {
    // Each statement is judged against the worlds from before the round.
    invariant identical(@survivors, old @survivors)

    @settle(literal.item)
  }

  var left = copy @survivors.value
  for literal in literals {
    @findings[literal.item].extent().narrow(edit left, literal.is_true)
  }

  left
}

// Sizes up what each of the prepared rounds would leave, if that's some of the survivors but not
// all.
pub fn Judge.tally_each(edit self, rounds: [List<Literal>]) -> List<Tally?> {
  for literal in rounds.flatten() { @settle(literal.item) }

  // Many rounds turn out to say the same thing.
  var numbers = Map<List<Cut>, Size>(), sources = Map<Size, (Size, Subset)>()
  chosen = rounds.map(literals => {
    @cuts_for(literals, edit sources).map(cuts => copy numbers.get_or_insert(cuts, numbers.size))
  })

  tallies = tally.of_each(@survivors, sources.map((_, source) => source.1), numbers.keys())
  chosen.map(number => if number is some(at) and 0 < tallies[at].count < @count {
    tallies[at]
  } else {
    none
  })
}

// Returns a cut for each literal that only some survivors meet, unless there are none, or one is
// never met. `sources` has the position and the subset of each item that's been cut by.
fn Judge.cuts_for(
  self,
  literals: [Literal],
  edit sources: Map<Size, (Size, Subset)>,
) -> List<Cut>? {
  var cuts = List<Cut>()
  for literal in literals {
    match @findings[literal.item].extent() {
      :only(subset) => {
        source = sources.get_or_insert(literal.item, (sources.size, subset)).0
        cuts.push(Cut { source, is_in: literal.is_true })
      }
      extent => if (extent is :everywhere) != literal.is_true { return none }
    }
  }

  if cuts.is_empty() { none } else { cuts }
}

// Returns the worlds of `among`, which are all survivors, in which the fact is true.
pub fn Judge.where_true(edit self, fact: Fact, among: WorldSet) -> WorldSet {
  match fact {
    :plain(condition) => @model.worlds.meeting(condition, among)
    :negation(inner) => among.without(@where_true(inner, among))
    :both(left, right) => {
      first = @where_true(left, among)
      @where_true(right, first)
    }
    :either(left, right) => {
      open = among.without(@where_true(left, among))
      among.without(open.without(@where_true(right, open)))
    }
    :knows(_, _) => @where_known(fact, among)
  }
}

fn Judge.where_known(edit self, fact: Fact, among: WorldSet) -> WorldSet {
  var known = copy among
  for literal in @agenda.edit_value(agenda => agenda.add_fact(fact, [])) {
    @settle(literal.item)
    @findings[literal.item].extent().narrow(edit known, literal.is_true)
  }

  known
}

fn Judge.settle(edit self, item: Size) {
  @findings.grow_to(@agenda.items.size, :pending)
  agenda = copy @agenda
  @findings[item] = :settled(match @findings[item] {
    :settled(_) | :expanded(_, _) => return
    :pending => @work_out(item, agenda.items[item])
    :outdated(within, lost) => @update(item, within, lost)
  })
}

fn Judge.work_out(edit self, number: Size, item: Item) -> Extent {
  worlds = match item {
    :condition(formula, []) => {
      if not @truths.has(number) {
        @truths[number] = Frozen.of(@model.worlds.meeting(formula, @survivors))
      }

      @survivors.shared_with(@truths[number])
    }
    :condition(formula, guard) => {
      among = @where_all(guard)
      @model.worlds.meeting(formula, among)
    }
    :conjunction(literals) => @where_all(literals)
    :doubts_whether(character, inner) => {
      holds = @expand(inner) else return :nowhere
      return @model.groups_of(character).doubts_whether(@survivors, holds)
    }
    :doubts_which(character, view) => {
      return @model.groups_of(character).doubts_which(@survivors, @model.subject(character, view))
    }
  }

  Extent.of(worlds, @survivors)
}

// Returns the survivors in which the item is true, unless that's all of them or none.
fn Judge.expand(edit self, item: Size) -> Frozen<WorldSet>? {
  @settle(item)
  extent = @findings[item].extent()
  match extent {
    :nowhere | :everywhere => none
    :only(:stored(worlds)) => worlds
    :only(:selected(_)) => {
      worlds = Frozen.of(@where_all([Literal { item, is_true: true }]))
      @findings[item] = :expanded(extent, worlds)
      worlds
    }
  }
}

fn Judge.update(self, item: Size, within: WorldSet, lost: List<Int>?) -> Extent {
  :doubts_which(character, _) = @agenda.items[item] else panic("only such a doubt is handed on")
  groups = @model.groups_of(character)
  if within.is_empty() { return :nowhere }
  if lost is some(few) and groups.strides() is some(steps) {
    return Extent.of(probe.doubts_world(steps, within, few), @survivors)
  }

  doubted = groups.doubts_world(within)
  if doubted is :everywhere { Extent.of(within, @survivors) } else { doubted }
}
