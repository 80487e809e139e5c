// Works out in which worlds a statement could be made, and so which survive it.
import ./model { Model }
import ./puzzle { Fact, Round, Statement, Subject, Topic }
import ./world_set { WorldSet }

// Judges any number of statements at one moment. It only borrows the survivors, so no statement can
// change what the next one is judged against, and nothing in `known` can go stale.
pub type Judge {
  pub readonly model: read Model,
  pub readonly survivors: read WorldSet,
  known: Map<(Size, Topic), WorldSet>,
}

pub fn Judge.new(model: Model, survivors: WorldSet) -> Judge {
  Judge { model, survivors, known: Map() }
}

// Returns the worlds that survive all of the rounds, one after another.
pub fn play(model: Model, take survivors: WorldSet, rounds: [Round]) -> WorldSet {
  // A world that has been ruled out never comes back.
  tested claim if succeeds {
    every world: Int {
      if result.has(world) { (old survivors).has(world) }
    }
  }

  for round in rounds {
    var judge = Judge.new(model, survivors)
    survivors = judge.after(round).compacted()
  }

  survivors
}

// Returns the survivors in which every statement of the round could be made.
pub fn Judge.after(edit self, round: Round) -> WorldSet {
  claim if succeeds {
    every slot: Int {
      if result.is_set(slot) { (old @survivors).is_set(slot) }
    }
  }

  var left = copy @survivors
  for statement in round.statements {
    // Each statement is judged against the worlds from before the round.
    invariant identical(@survivors, old @survivors)

    left = left.intersection(@where_true(conveyed_by(statement), @survivors))
  }

  left
}

// Characters only say what they know, so their listeners learn that they knew it.
pub fn conveyed_by(statement: Statement) -> Fact {
  if statement.speaker is some(speaker) and not is_about_own_mind(statement.fact, speaker) {
    :knows(speaker, Subject { topic: :that(statement.fact), text: "that {statement.text}" })
  } else {
    statement.fact
  }
}

// Everyone knows what they do and don't know, so such a fact is known wherever it's true.
fn is_about_own_mind(fact: Fact, speaker: Size) -> Bool {
  match fact {
    :plain(_) => false
    :negation(inner) => is_about_own_mind(inner, speaker)
    :both(left, right) | :either(left, right) => {
      is_about_own_mind(left, speaker) and is_about_own_mind(right, speaker)
    }
    :knows(character, _) => character == speaker
  }
}

// Returns the worlds of `among`, which are all survivors, in which the fact is true.
pub fn Judge.where_true(edit self, fact: Fact, among: WorldSet) -> WorldSet {
  match fact {
    :plain(condition) => @model.worlds.meeting(condition, among)
    :negation(inner) => among.without(@where_true(inner, among))
    :both(left, right) => {
      first = @where_true(left, among)
      @where_true(right, first)
    }
    :either(left, right) => {
      first = @where_true(left, among)
      first.union(@where_true(right, among.without(first)))
    }
    :knows(character, subject) => @where_known(character, subject.topic, among)
  }
}

fn Judge.where_known(edit self, character: Size, topic: Topic, among: WorldSet) -> WorldSet {
  key = (character, copy topic)
  if @known.get(key) is some(worlds) { return among.intersection(worlds) }

  worlds = @sweep(character, topic)
  among.intersection(@known.get_or_insert(key, worlds))
}

fn Judge.sweep(edit self, character: Size, topic: Topic) -> WorldSet {
  match topic {
    :that(fact) => {
      holds = @where_true(fact, @survivors)
      @model.groups_of(character).knows_that(@survivors, holds)
    }
    :whether(fact) => {
      // A search asks about both halves anyway, so they come from the cache.
      knows_true = @where_known(character, :that(copy fact), @survivors)
      knows_true.union(@where_known(character, :that(:negation(copy fact)), @survivors))
    }
    :value_of(view) => @model.groups_of(character).knows_which(@survivors, @model.groups(view))
  }
}
