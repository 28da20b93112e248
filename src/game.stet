// The time loop. `Game.act` is the only way that anything happens, whether it's typed or skipped.
import ./memory { Lesson, Memory, has_lived, has_witness, keeps_all }
import ./names { Dog, Place }
import ./rule { Action, Rule, Sight }
import ./situation { Situation, dawn, nine }
import ./trail { known_end, known_step }
import ./village/scenery { can_see, can_see_dog }
import ./village/village

pub type Game {
  pub readonly now: Situation,
  pub readonly memory: Memory,

  // The steps that he has taken this morning. It's none if a saved game didn't have them all.
  pub readonly today: List<Action>?,

  // Those of the latest morning on which he was cornered without whistling, less the one that did
  // it. It's empty if there's no such morning.
  pub readonly to_retrace: List<Action>,
}
  // All that he remembers is true of the village.
  claim every lesson in @memory.lessons { village.rules.has(lesson.rule) }
  claim every sight in @memory.sights { scenery.sights.has(sight) }

  // He has taken in where he stands.
  claim @memory.places.has(@now.place)
  claim every sight in scenery.sights { not can_see(@now, sight) or @memory.sights.has(sight) }

  // He knows both mornings by heart, and today's steps lead to where he stands.
  claim if @today is some(steps) { known_end(@memory, dawn(), steps) == @now }
  claim (@today == []) == (@now == dawn())
  claim known_end(@memory, dawn(), @to_retrace) is not none

// Where `to_retrace` left him.
pub spec fn Game.before_the_dog(self) -> Situation? { known_end(@memory, dawn(), @to_retrace) }

pub type End = standing(Situation) | cornered(Dog) | won

// One step, and what came of it.
pub data Turn { before: Situation, lesson: Lesson, end: End, new_sights: List<Sight> }

pub fn Game.new() -> Game {
  claim result.now == dawn() and result.memory.lessons.is_empty()
  claim result.today == [] and result.to_retrace == []
  claim every sight in result.memory.sights { can_see(dawn(), sight) }

  var memory = Memory.new()
  _ = look_around(edit memory, dawn())
  Game { now: dawn(), memory, today: [], to_retrace: [] }
}

// For a saved game. Returns none unless its situation and memory meet the claims on `Game`. Steps
// that don't bear them out are dropped, since an older file has none to show for its morning.
pub fn Game.restored(
  now: Situation,
  take memory: Memory,
  take today: List<Action>,
  take to_retrace: List<Action>,
) -> Game? {
  // Nothing is dropped from a real game.
  claim every was: Game {
    if was.now == now
        and was.memory == memory
        and (was.today else []) == old today
        and was.to_retrace == old to_retrace {
      result == was
    }
  }

  is_true = memory.lessons.all(lesson => village.rules.has(lesson.rule))
    and memory.sights.all(sight => scenery.sights.has(sight))
  is_taken_in =
    memory.places.has(now.place) and scenery.in_view(now).all(sight => memory.sights.has(sight))
  if not (is_true and is_taken_in) { return none }

  if now == dawn() { today.clear() }
  is_today_whole = trail.end_by_heart(memory, dawn(), today) == now
  if trail.end_by_heart(memory, dawn(), to_retrace) is none { to_retrace.clear() }
  Game { now, memory, today: if is_today_whole { today } else { none }, to_retrace }
}

// Returns none if the action can't be done.
pub fn Game.act(edit self, action: Action) -> Turn? {
  // What happens depends on the situation and the action, and not on what he remembers.
  claim match village.rule_for(old @now, action) {
    none => result is none and self == old self
    some(rule) => result is some(turn) and turn.end == end_of(rule, old @now)
  }

  // Being cornered, and nothing else, starts a new morning, which is exactly like the first.
  claim if result is some(turn) {
    match turn.end {
      :cornered(_) => @now == dawn() and @memory.morning == old @memory.morning + 1
      :standing(next) =>
        @now == next and next.minute > old @now.minute and @memory.morning == old @memory.morning
      :won => @now == old @now and @memory.morning == old @memory.morning
    }
  }

  // He forgets nothing, and the only lesson that he can gain is the one that he has just lived.
  claim keeps_all(old @memory, @memory)
  claim every i in (old @memory.lessons.size)..@memory.lessons.size {
    village.rule_for(old @now, action) is some(rule) and @memory.lessons[i].rule == rule
  }

  // He records that step, and as its witnesses just the dogs that were in view when he took it.
  claim if result is some(turn) {
    turn.before == old @now and village.rule_for(old @now, action) == turn.lesson.rule
  }

  claim if result is some(turn) {
    every rule: Rule {
      has_lived(@memory.lessons, rule)
        == (has_lived(old @memory.lessons, rule) or rule == turn.lesson.rule)
    }
  }

  claim if result is some(turn) {
    every rule: Rule, dog: Dog {
      has_witness(@memory.lessons, rule, dog)
        == (has_witness(old @memory.lessons, rule, dog)
          or (rule == turn.lesson.rule and can_see_dog(old @now, dog)))
    }
  }

  // He records just the sights that are in view afterwards, and reports those that are new to him.
  claim if result is some(turn) {
    every sight: Sight {
      @memory.sights.has(sight) == ((old @memory).sights.has(sight) or can_see(@now, sight))
        and turn.new_sights.has(sight)
          == (can_see(@now, sight) and not (old @memory).sights.has(sight))
    }
  }

  // He records just the place that he got to, and the dog that cornered him.
  claim if result is some(turn) {
    every place: Place {
      @memory.places.has(place)
        == ((old @memory).places.has(place)
          or place == @now.place
          or turn.lesson.rule.destination() == place)
    }
  }

  claim if result is some(turn) {
    every dog: Dog {
      @memory.cornered_by.has(dog)
        == ((old @memory).cornered_by.has(dog) or turn.end == :cornered(dog))
    }
  }

  // Each step that leaves him standing joins today's. Being cornered, but not by whistling, makes
  // them the ones to retrace, and they end just where he stood. Nothing else touches those.
  claim match result?.end {
    some(:standing(_)) => if old @today is some(steps) {
      @today is some(more) and more == steps + [action]
    } else {
      @today is none
    }
    some(:cornered(_)) => @today == []
    some(:won) | none => @today == old @today
  }

  claim if result?.end is some(:cornered(_)) and action != :whistle {
    @to_retrace == (old @today else []) and (old @today is none or @before_the_dog() == old @now)
  } else {
    @to_retrace == old @to_retrace and @before_the_dog() == (old self).before_the_dog()
  }

  spec was = self
  before = @now
  rule = try village.rule_for(before, action)
  prove every known in @memory.lessons { known.rule.rank != rule.rank or known.rule == rule } by {
    village.rank_names_one_rule(known.rule, rule)
  }

  lesson = @memory.learn(rule, scenery.dogs_in_view(before))
  end = end_of(rule, before)
  match end {
    :standing(next) => {
      @now = next
      if edit @today is some(steps) { steps.push(action) }
    }
    :cornered(dog) => {
      if rule.destination() is some(place) { _ = @memory.notice(place, []) }
      @memory.wake_again(dog)
      @now = dawn()
      if action != :whistle { @to_retrace = @today else [] }
      @today = []
    }
    :won => {}
  }

  new_sights = look_around(edit @memory, @now)
  proof trail.stays_known(was.memory, @memory, dawn(), was.to_retrace)
  proof trail.stays_known(was.memory, @memory, dawn(), was.today else [])
  proof trail.grows_by_a_step(@memory, dawn(), was.today else [], action)
  prove if end is :standing(next) { known_step(@memory, before, action) == next }
  Turn { before, lesson, end, new_sights }
}

// A step that runs past nine is finished, and so remembered, and then Vesper comes for his post.
fn end_of(rule: Rule, now: Situation) -> End {
  // The claims on `Game.act` call this too, so it has its own.
  claim (result == :won) == (rule.outcome == :won)
  claim if rule.outcome is :cornered(dog) { result == :cornered(dog) }
  claim if rule.outcome is :goes_on(change) {
    if now.minute + change.minutes > nine {
      result == :cornered(:vesper)
    } else {
      result is :standing(next) and now.after(change) == next
    }
  }

  claim if result is :standing(next) { next.minute > now.minute }
  claim if rule.destination() is some(place) {
    result == :cornered(:vesper) or (result is :standing(next) and next.place == place)
  }

  match rule.outcome {
    :goes_on(change) => if now.after(change) is some(next) {
      :standing(next)
    } else {
      :cornered(:vesper)
    }
    :cornered(dog) => :cornered(dog)
    :won => :won
  }
}

fn look_around(edit memory: Memory, now: Situation) -> List<Sight> {
  claim every sight: Sight {
    memory.sights.has(sight) == ((old memory.sights).has(sight) or can_see(now, sight))
      and result.has(sight) == (can_see(now, sight) and not (old memory.sights).has(sight))
  }

  claim every place: Place {
    memory.places.has(place) == ((old memory.places).has(place) or place == now.place)
  }

  memory.notice(now.place, scenery.in_view(now))
}
