// Works out in which worlds a statement could be made, and so which survive it.
import ./agenda { Agenda, Item, Literal }
import ./model { Model }
import ./probe
import ./puzzle { Fact, Round }
import ./steps { Steps }
import ./tally { Cut, Tally }
import ./world_set { WorldSet }

// Judges any number of statements at one moment. Its survivors never change, so no statement can
// affect what the next one is judged against.
pub type Judge {
  pub readonly model: Frozen<Model>,
  pub readonly survivors: Frozen<WorldSet>,
  pub readonly count: Int,
  agenda: Frozen<Agenda>,
  findings: List<Finding> = [],                 // These are in the order of the agenda's items.
  truths: Map<Size, Frozen<WorldSet>> = Map(),  // Where plain conditions held when first evaluated.
}

// The survivors in which an item is true.
type Finding =
  | pending
  | nowhere
  | everywhere
  | only(Frozen<WorldSet>)
  // Only these survivors were in doubt at an earlier moment. So were the `lost` worlds, which are
  // listed if they're few.
  | outdated(within: Frozen<WorldSet>, lost: List<Int>?)

pub fn Judge.new(model: Frozen<Model>, take survivors: Frozen<WorldSet>) -> Judge {
  Judge { model, count: survivors.count(), survivors, agenda: Frozen.of(Agenda.new()) }
}

// Returns the judge of the next moment, when just these of the survivors are left.
pub fn Judge.next(self, take left: WorldSet) -> Judge {
  losses = List.filled_by(@findings.size, item => @doubts_lost(item, left))
  survivors = Frozen.of(left.compacted())
  var findings = List<Finding>()
  for item, lost in take losses { findings.push(@handed_on(item, survivors, lost)) }
  Judge {
    model: @model,
    count: survivors.count(),
    survivors,
    agenda: @agenda,
    findings,
    truths: copy @truths,
  }
}

// Moves on in a dialogue whose statements won't be judged again.
pub fn Judge.advance(edit self, take left: WorldSet) {
  @truths.clear()
  self = @next(left)
}

// Ruling worlds out never makes anyone less sure of a value. So a doubt that's gone stays gone, and
// one that's slow to sweep for only has to be looked at again where worlds were lost.
fn Judge.handed_on(
  self,
  item: Size,
  survivors: Frozen<WorldSet>,
  take lost: List<Int>?,
) -> Finding {
  match @findings[item] {
    :pending => :pending
    :nowhere => if @agenda.is_lasting(item) { :nowhere } else { :pending }
    _ if @strides_for(item) is none => :pending
    :everywhere => :outdated(survivors, lost)
    :only(worlds) | :outdated(worlds, _) =>
      :outdated(Frozen.of(survivors.shared_with(worlds)), lost)
  }
}

fn Judge.doubts_lost(self, item: Size, left: WorldSet) -> List<Int>? {
  (doubted, earlier) = match @findings[item] {
    :pending | :nowhere | :outdated(_, none) => return none
    :everywhere => (@survivors, List<Int>())
    :only(worlds) => (worlds, List<Int>())
    :outdated(worlds, some(lost)) => (worlds, lost)
  }

  most = probe.max_lookups(try @strides_for(item), left.count())
  earlier + try doubted.few_outside(left, most - earlier.size)
}

// Returns the labels of an item that asks whether a world is alone in its group, if they're
// strided.
fn Judge.strides_for(self, item: Size) -> read Steps? {
  :doubts_which(character, view) = @agenda.items[item] else return none
  if @model.subject(character, view) is not :separate { return none }
  @model.groups_of(character).strides()
}

// Frees the findings that would be quick to work out again.
pub fn Judge.lighten(edit self) {
  for item in 0..@findings.size {
    if @findings[item] is :only(_) and @strides_for(item) is none { @findings[item] = :pending }
  }
}

// Returns the worlds that survive all of the rounds, one after another.
pub fn play(
  model: Frozen<Model>,
  survivors: Frozen<WorldSet>,
  rounds: [Round],
) -> Frozen<WorldSet> {
  // A world that has been ruled out never comes back.
  tested claim if succeeds {
    every world in result.list() { survivors.has(world) }
  }

  var judge = Judge.new(model, survivors)
  for round in rounds {
    left = judge.after(round)
    judge.advance(left)
  }

  judge.survivors
}

// Returns the survivors in which every statement of the round could be made.
pub fn Judge.after(edit self, round: Round) -> WorldSet {
  literals = @prepare(round)
  @where_all(literals)
}

// The result serves for this judge, and for all that follow from it.
pub fn Judge.prepare(edit self, round: Round) -> List<Literal> {
  @agenda.edit_value(agenda => agenda.add_round(round))
}

// Returns the survivors that meet all of the literals.
pub fn Judge.where_all(edit self, literals: [Literal]) -> WorldSet {
  claim if succeeds {
    every slot: Int {
      if result.is_set(slot) { (old @survivors).is_set(slot) }
    }
  }

  for literal in literals {
    // Each statement is judged against the worlds from before the round.
    invariant identical(@survivors, old @survivors)

    @settle(literal.item)
  }

  var left = copy @survivors.value
  for literal in literals {
    match @findings[literal.item] {
      :only(worlds) => left.narrow(worlds, literal.is_true)
      finding => if (finding is :everywhere) != literal.is_true { left.clear() }
    }
  }

  left
}

// Sizes up what each of the prepared rounds would leave, if that's some of the survivors but not
// all.
pub fn Judge.tally_each(edit self, rounds: [List<Literal>]) -> List<Tally?> {
  for literal in rounds.flatten() { @settle(literal.item) }

  // Many rounds turn out to say the same thing.
  var numbers = Map<List<Literal>, Size>()
  chosen = rounds.map(literals => {
    @telling(literals).map(telling => copy numbers.get_or_insert(telling, numbers.size))
  })

  tallies =
    tally.of_each(@survivors, numbers.keys().map(literals => literals.map(each => @cut(each))))
  chosen.map(number => if number is some(at) and 0 < tallies[at].count < @count {
    tallies[at]
  } else {
    none
  })
}

// Returns the literals that only some survivors meet, unless there are none, or one is never met.
fn Judge.telling(self, literals: [Literal]) -> List<Literal>? {
  var telling = List<Literal>()
  for literal in literals {
    match @findings[literal.item] {
      :only(_) => telling.push(literal)
      finding => if (finding is :everywhere) != literal.is_true { return none }
    }
  }

  if telling.is_empty() { none } else { telling }
}

fn Judge.cut(self, literal: Literal) -> Cut {
  :only(worlds) = @findings[literal.item] else panic("the literal isn't telling")
  Cut { worlds, is_in: literal.is_true }
}

// Returns the worlds of `among`, which are all survivors, in which the fact is true.
pub fn Judge.where_true(edit self, fact: Fact, among: WorldSet) -> WorldSet {
  match fact {
    :plain(condition) => @model.worlds.meeting(condition, among)
    :negation(inner) => among.without(@where_true(inner, among))
    :both(left, right) => {
      first = @where_true(left, among)
      @where_true(right, first)
    }
    :either(left, right) => {
      open = among.without(@where_true(left, among))
      among.without(open.without(@where_true(right, open)))
    }
    :knows(_, _) => @where_known(fact, among)
  }
}

fn Judge.where_known(edit self, fact: Fact, among: WorldSet) -> WorldSet {
  var known = copy among
  for literal in @agenda.edit_value(agenda => agenda.add_fact(fact, [])) {
    @settle(literal.item)
    match @findings[literal.item] {
      :only(worlds) => known.narrow(among.shared_with(worlds), literal.is_true)
      finding => if (finding is :everywhere) != literal.is_true { known.clear() }
    }
  }

  known
}

fn Judge.settle(edit self, item: Size) {
  @findings.grow_to(@agenda.items.size, :pending)
  agenda = copy @agenda
  found = match @findings[item] {
    :nowhere | :everywhere | :only(_) => return
    :pending => @work_out(item, agenda.items[item])
    :outdated(within, lost) => @update(item, within, lost)
  }

  @findings[item] = match take found {
    none => :nowhere
    some(worlds) if worlds.is_empty() => :nowhere
    some(worlds) if worlds.words == @survivors.words => :everywhere
    some(worlds) => :only(Frozen.of(worlds))
  }
}

// Returns the survivors in which the item is true, or none if there plainly aren't any.
fn Judge.work_out(edit self, number: Size, item: Item) -> WorldSet? {
  match item {
    :condition(formula, []) => {
      if not @truths.has(number) {
        @truths[number] = Frozen.of(@model.worlds.meeting(formula, @survivors))
      }

      @survivors.shared_with(@truths[number])
    }
    :condition(formula, guard) => {
      among = @where_all(guard)
      @model.worlds.meeting(formula, among)
    }
    :conjunction(literals) => @where_all(literals)
    :doubts_whether(character, inner) => {
      @settle(inner)
      :only(holds) = @findings[inner] else return none
      @model.groups_of(character).doubts_whether(@survivors, holds)
    }
    :doubts_which(character, view) => {
      @model.groups_of(character).doubts_which(@survivors, @model.subject(character, view))
    }
  }
}

fn Judge.update(self, item: Size, within: WorldSet, lost: List<Int>?) -> WorldSet? {
  :doubts_which(character, _) = @agenda.items[item] else panic("only such a doubt is handed on")
  groups = @model.groups_of(character)
  if within.is_empty() { return none }
  if lost is some(few) and groups.strides() is some(steps) {
    probe.doubts_world(steps, within, few)
  } else {
    groups.doubts_world(within)
  }
}
