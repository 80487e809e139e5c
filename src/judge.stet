// Works out in which worlds a statement could be made, and so which survive it.
import ./agenda {
  Agenda, Item, Literal, Reading, begins_with, lasting_stays_false, more_items_change_nothing,
}
import ./extent { Extent, Subset }
import ./groups { Groups }
import ./model { Model }
import ./probe
import ./puzzle { Fact, Formula, Round }
import ./question { Question }
import ./scene { Scene }
import ./steps { Steps }
import ./tally { Cut, Tally }
import ./term { Term }
import ./world_set { WorldSet }

part proofs/judge

// Judges any number of statements at one moment. Its survivors never change, so no statement can
// affect what the next one is judged against.
pub type Judge {
  pub readonly model: Frozen<Model>,
  pub readonly survivors: Frozen<WorldSet>,
  pub readonly count: Int,
  agenda: Frozen<Agenda>,
  findings: List<Finding> = [],                 // These are in the order of the agenda's items.
  truths: Map<Size, Frozen<WorldSet>> = Map(),  // Where plain conditions held when first evaluated.
}
  claim @survivors.is_subset_of(@model.worlds.all.value)
  // Nothing that it remembers is stale.
  claim are_right(@findings, @reading())
  claim every item, worlds in @truths { is_truth_of(worlds.value, item, @reading()) }

pub spec fn Judge.scene(self) -> Scene {
  Scene { model: @model.value, survivors: @survivors.value }
}

pub spec fn Judge.is_at_moment_of(self, other: Judge) -> Bool {
  identical(@model, other.model) and identical(@survivors, other.survivors)
}

// The survivors in which an item is true.
type Finding =
  | pending
  | settled(Extent)
  | expanded(Extent, worlds: Frozen<WorldSet>)  // A sweep has needed a selection's worlds.
  // Only these survivors were in doubt at an earlier moment. So were the `lost` worlds, which are
  // listed if they're few.
  | outdated(within: Frozen<WorldSet>, lost: List<Int>?)

// Returns the form that's quickest to read.
fn Finding.extent(self) -> Extent {
  claim every reading: Reading {
    every item: Int {
      if @is_right(item, reading) { is_extent_of(result, item, reading) }
    }
  }

  match self {
    :settled(extent) => extent
    :expanded(_, worlds) => :only(:stored(worlds))
    :pending | :outdated(_, _) => panic("the item hasn't been settled")
  }
}

pub fn Judge.new(model: Frozen<Model>, take survivors: Frozen<WorldSet>) -> Judge {
  proved require survivors.is_subset_of(model.worlds.all.value)
  claim identical(result.model, model) and identical(result.survivors, survivors)

  Judge { model, count: survivors.count(), survivors, agenda: Frozen.of(Agenda.new()) }
}

// Returns the judge of the next moment, when just these of the survivors are left.
pub fn Judge.next(self, take left: WorldSet) -> Judge {
  proved require left.is_cut_from(@survivors.value)
  claim identical(result.model, @model) and result.survivors.is_compacted_from(left)

  whole = Frozen.of(left)
  survivors = if whole.compact_copy() is some(compact) { Frozen.of(compact) } else { copy whole }
  findings = List.filled_by(@findings.size, item => @handed_on(item, whole, survivors))
  prove every item, worlds in @truths {
    is_truth_of(worlds.value, item, @reading_of(survivors.value))
  } by {
    truth_lasts(worlds.value, item, @reading(), survivors.value)
  }

  Judge {
    model: @model,
    count: survivors.count(),
    survivors,
    agenda: @agenda,
    findings,
    truths: copy @truths,
  }
}

// Moves on in a dialogue whose statements won't be judged again.
pub fn Judge.advance(edit self, take left: WorldSet) {
  proved require left.is_cut_from(@survivors.value)
  claim identical(@model, old @model) and @survivors.is_compacted_from(left)

  @truths.clear()
  self = @next(left)
}

// Ruling worlds out never makes anyone less sure of a value. So a doubt that's gone stays gone, and
// one that's slow to sweep for only has to be looked at again where worlds were lost.
fn Judge.handed_on(self, item: Size, left: WorldSet, compact: WorldSet) -> Finding {
  proved require left.is_cut_from(@survivors.value) and compact.is_compacted_from(left)
  claim result.is_right(item, @reading_of(compact))

  finding = @findings[item]
  prove finding.is_right(item, @reading())
  (doubted, lost) = match finding {
    :settled(:nowhere) if @agenda.is_lasting(item) => {
      proof lasting_stays_false(@agenda.value, item, @scene(), compact)
      return :settled(:nowhere)
    }
    :settled(:everywhere) => (@survivors, some(List<Int>()))
    :settled(:only(:stored(worlds))) => (worlds, some(List<Int>()))
    :outdated(worlds, gone) => (worlds, copy gone)
    else => return :pending
  }

  steps = @strides_for(item) else return :pending
  proof if finding is :settled(_) { settled_has_lost_nothing(doubted.value, item, @reading()) }
  @outdated(item, doubted, lost, left, compact, probe.max_lookups(steps, compact.count()))
}

// Cuts a doubt down to the worlds that are left. It lists those that it has lost, up to `most`.
fn Judge.outdated(
  self,
  _item: Size,
  doubted: WorldSet,
  lost: List<Int>?,
  left: WorldSet,
  compact: WorldSet,
  most: Int,
) -> Finding {
  proved require left.is_cut_from(@survivors.value) and compact.is_compacted_from(left)
  proved require is_outdated_doubt(doubted, lost, _item, @reading())
  claim result.is_right(_item, @reading_of(compact))

  spec who = if @agenda.items[_item] is :doubts_which(character, _) { character } else { 0 }
  prove has_all_doubts(doubted, @scene(), who)
  within = Frozen.of(compact.shared_with(doubted))
  prove has_all_doubts(within.value, @reading_of(compact).scene, who)
  earlier = lost else return :outdated(within, none)
  newly = doubted.few_outside(left, most - earlier.size) else return :outdated(within, none)
  proof losses_are_explained(
    earlier + newly,
    within.value,
    compact,
    earlier,
    doubted,
    @scene(),
    who,
  )
  :outdated(within, earlier + newly)
}

// If the item asks whether a world is alone in a group of strided labels, returns those.
fn Judge.strides_for(self, item: Size) -> read Steps? {
  claim if result is not none { asks_for_world(item, @reading()) }

  :doubts_which(character, terms) = @agenda.items[item] else return none
  if @model.subject(character, terms) is not :separate { return none }
  @model.groups_of(character).strides()
}

// Frees the findings that are whole sets of worlds, apart from those that can be handed on.
pub fn Judge.lighten(edit self) {
  for item in 0..@findings.size {
    @findings[item] = match @findings[item] {
      :expanded(extent, _) => :settled(extent)
      :settled(:only(:stored(_))) if @strides_for(item) is none => :pending
      else => continue
    }
  }
}

// Returns the worlds that survive all of the rounds, one after another.
pub fn play(
  model: Frozen<Model>,
  survivors: Frozen<WorldSet>,
  rounds: [Round],
) -> Frozen<WorldSet> {
  spec start = Scene { model: model.value, survivors: survivors.value }
  proved require survivors.is_subset_of(model.worlds.all.value)
  claim if succeeds { start.leads_to(result.value, rounds, rounds.size) }

  // A world that has been ruled out never comes back.
  claim if succeeds { result.is_subset_of(survivors.value) }

  var judge = Judge.new(model, survivors)
  for played, round in rounds {
    invariant identical(judge.model, model) and judge.survivors.is_subset_of(survivors.value)
    invariant start.leads_to(judge.survivors.value, rounds, played)

    left = judge.after(round)
    judge.advance(left)
  }

  judge.survivors
}

// Returns the survivors in which every statement of the round could be made.
pub fn Judge.after(edit self, round: Round) -> WorldSet {
  claim @is_at_moment_of(old self)
  claim if succeeds {
    @scene().leaves(round, result) and result.is_cut_from(@survivors.value)
  }

  literals = @prepare(round)
  @where_all(literals)
}

// The result serves for this judge, and for all that follow from it.
pub fn Judge.prepare(edit self, round: Round) -> List<Literal> {
  claim @is_at_moment_of(old self)
  claim every world: Int {
    if @survivors.contains(world) {
      @reading().meets_all(result, world)
        == every statement in round.statements { @scene().can_be_said(statement, world) }
    }
  }

  literals = @agenda.edit_value(agenda => agenda.add_round(round))
  proof findings_outlast_agenda(old self, @agenda.items)
  literals
}

fn Judge.prepare_fact(edit self, fact: Fact) -> List<Literal> {
  claim @is_at_moment_of(old self)
  claim every world: Int {
    if @survivors.contains(world) {
      @reading().meets_all(result, world) == @scene().is_true(fact, world)
    }
  }

  literals = @agenda.edit_value(agenda => agenda.add_fact(fact, []))
  proof findings_outlast_agenda(old self, @agenda.items)
  literals
}

// Returns the survivors that meet all of the literals.
pub fn Judge.where_all(edit self, literals: [Literal]) -> WorldSet {
  claim @has_agenda_of(old self)
  claim if succeeds {
    result.lines_up_with(@survivors.value) and every world: Int {
      result.contains(world)
        == (@survivors.contains(world) and @reading().meets_all(literals, world))
    }
  }

  @settle_all(literals)
  @narrowed(@survivors.value, literals)
}

fn Judge.settle_all(edit self, literals: [Literal]) {
  claim @has_agenda_of(old self)

  for literal in literals {
    // Each statement is judged against the worlds from before the round.
    invariant @has_agenda_of(old self)

    @settle(literal.item)
  }
}

// Returns those of some survivors that meet all of the literals, which have been settled.
fn Judge.narrowed(self, among: WorldSet, literals: [Literal]) -> WorldSet {
  proved require among.is_stored_within(@survivors.value)
  claim result.is_cut_from(among)
  claim every world: Int {
    if @survivors.contains(world) {
      result.contains(world) == (among.contains(world) and @reading().meets_all(literals, world))
    }
  }

  var left = copy among
  for done, literal in literals {
    invariant every world: Int {
      if @survivors.contains(world) {
        left.contains(world)
          == (among.contains(world) and @reading().meets_all(literals[..done], world))
      }
    }

    extent = @findings[literal.item].extent()
    extent.narrow(edit left, literal.is_true)
  }

  left
}

// Sizes up what each of the prepared rounds would leave, if that's some of the survivors but not
// all.
pub fn Judge.tally_each(edit self, rounds: [List<Literal>]) -> List<Tally?> {
  for literal in rounds.flatten() { @settle(literal.item) }

  // Many rounds turn out to say the same thing.
  var numbers = Map<List<Cut>, Size>(), sources = Map<Size, (Size, Subset)>()
  chosen = rounds.map(literals => {
    @cuts_for(literals, edit sources).map(cuts => copy numbers.get_or_insert(cuts, numbers.size))
  })

  tallies = tally.of_each(@survivors, sources.map((_, source) => source.1), numbers.keys())
  chosen.map(number => if number is some(at) and 0 < tallies[at].count < @count {
    tallies[at]
  } else {
    none
  })
}

// Returns a cut for each literal that only some survivors meet, unless there are none, or one is
// never met. `sources` has the position and the subset of each item that's been cut by.
fn Judge.cuts_for(
  self,
  literals: [Literal],
  edit sources: Map<Size, (Size, Subset)>,
) -> List<Cut>? {
  var cuts = List<Cut>()
  for literal in literals {
    match @findings[literal.item].extent() {
      :only(subset) => {
        source = sources.get_or_insert(literal.item, (sources.size, subset)).0
        cuts.push(Cut { source, is_in: literal.is_true })
      }
      extent => if (extent is :everywhere) != literal.is_true { return none }
    }
  }

  if cuts.is_empty() { none } else { cuts }
}

// Returns the worlds of `among`, which are all survivors, in which the fact is true.
pub fn Judge.where_true(edit self, fact: Fact, among: WorldSet) -> WorldSet {
  proved require among.is_stored_within(@survivors.value)
  claim @is_at_moment_of(old self)
  claim if succeeds {
    result.lines_up_with(among) and every world: Int {
      if @survivors.contains(world) {
        result.contains(world) == (among.contains(world) and @scene().is_true(fact, world))
      }
    }
  }

  match fact {
    :plain(condition) => @model.worlds.meeting(condition, among)
    :negation(inner) => among.without(@where_true(inner, among))
    :both(left, right) => {
      first = @where_true(left, among)
      @where_true(right, first)
    }
    :either(left, right) => {
      open = among.without(@where_true(left, among))
      among.without(open.without(@where_true(right, open)))
    }
    :knows(_, _) => {
      literals = @prepare_fact(fact)
      @settle_all(literals)
      @narrowed(among, literals)
    }
  }
}

fn Judge.settle(edit self, item: Size) {
  claim @has_agenda_of(old self)

  @findings.grow_to(@agenda.items.size, :pending)
  agenda = copy @agenda
  extent = match @findings[item] {
    :settled(_) | :expanded(_, _) => return
    :pending => @work_out(item, agenda.items[item])
    :outdated(within, lost) => @update(item, within, lost)
  }

  @findings[item] = :settled(extent)
}

fn Judge.work_out(edit self, number: Size, item: Item) -> Extent {
  proved require @agenda.items.get(number) == item
  claim @has_agenda_of(old self)
  claim if succeeds { is_extent_of(result, number, @reading()) }

  worlds = match item {
    :condition(formula, []) => @where_plainly_true(number, formula)
    :condition(formula, guard) => {
      among = @where_all(guard)
      @model.worlds.meeting(formula, among)
    }
    :conjunction(literals) => @where_all(literals)
    :doubts_whether(character, inner) => {
      holds = @expand(inner) else return :nowhere
      return @doubts_whether(number, character, holds)
    }
    :doubts_which(character, terms) => return @doubts_which(number, character, terms)
  }

  Extent.of(worlds, @survivors)
}

fn Judge.where_plainly_true(edit self, number: Size, formula: Formula) -> WorldSet {
  proved require @agenda.items.get(number) is some(:condition(own, [])) and own == formula
  claim @has_agenda_of(old self)
  claim if succeeds { is_set_of(result, number, @reading()) }

  if not @truths.has(number) {
    @truths[number] = Frozen.of(@model.worlds.meeting(formula, @survivors))
  }

  @survivors.shared_with(@truths[number])
}

fn Judge.doubts_whether(self, _item: Size, character: Size, holds: WorldSet) -> Extent {
  proved require @agenda.items.get(_item) is some(:doubts_whether(who, inner))
    and who == character
    and is_set_of(holds, inner, @reading())
  claim is_extent_of(result, _item, @reading())

  groups = @model.groups_of(character)

  // A sweep speaks of groups, and an item of what the character sees.
  proof groups_are_rivals(@scene(), groups, character)
  groups.doubts_whether(@survivors, holds)
}

fn Judge.doubts_which(self, _item: Size, character: Size, terms: List<Term>) -> Extent {
  proved require @agenda.items.get(_item) == Item.doubts_which(character, terms)
  claim is_extent_of(result, _item, @reading())

  groups = @model.groups_of(character)

  // A sweep speaks of groups, and an item of what the character sees.
  proof groups_are_rivals(@scene(), groups, character)
  groups.doubts_which(@survivors, @model.subject(character, terms))
}

// Returns the survivors in which the item is true, unless that's all of them or none.
fn Judge.expand(edit self, item: Size) -> Frozen<WorldSet>? {
  claim @has_agenda_of(old self)
  claim if succeeds {
    if result is some(worlds) {
      is_set_of(worlds.value, item, @reading())
    } else {
      is_extent_of(:nowhere, item, @reading()) or is_extent_of(:everywhere, item, @reading())
    }
  }

  @settle(item)
  extent = @findings[item].extent()
  prove is_extent_of(extent, item, @reading())
  match extent {
    :nowhere | :everywhere => none
    :only(:stored(worlds)) => worlds
    :only(:selected(_)) => {
      worlds = Frozen.of(@narrowed(@survivors.value, [Literal { item, is_true: true }]))
      prove is_set_of(worlds.value, item, @reading())
      prove Finding.expanded(extent, worlds).is_right(item, @reading())
      @findings[item] = :expanded(extent, worlds)
      worlds
    }
  }
}

fn Judge.update(self, item: Size, within: WorldSet, lost: List<Int>?) -> Extent {
  proved require is_outdated_doubt(within, lost, item, @reading())
  claim is_extent_of(result, item, @reading())

  :doubts_which(character, _terms) =
    @agenda.items[item] else panic("only such a doubt is handed on")
  groups = @model.groups_of(character)
  proof {
    doubt_is_a_rival(@reading(), item, character, _terms)
    rivals_are_within(within, @scene(), groups, character)
  }

  if within.is_empty() { return :nowhere }
  doubted = groups.still_doubts_world(within, lost)
  prove is_set_of(doubted, item, @reading())
  Extent.of(doubted, @survivors)
}
