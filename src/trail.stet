// Follows a list of steps through the village, without taking them.
part proofs/trail

import ./memory { Memory, has_lived, has_witness, keeps_all }
import ./names { Dog }
import ./rule { Action }
import ./situation { Situation }
import ./village/scenery { can_see, can_see_dog }
import ./village/village

// Whether each step could be done when its turn came. No turn comes after the morning has ended.
pub fn can_be_done(start: Situation, steps: [Action]) -> Bool {
  claim result == is_possible(start, steps)

  var now = start
  for done, action in steps {
    invariant is_possible(now, steps[done..]) == is_possible(start, steps)

    rule = village.rule_for(now, action) else return false
    :goes_on(change) = rule.outcome else return true
    now = now.after(change) else return true
  }

  true
}

// Where these steps really lead. Returns none unless each leaves him standing, and would teach him
// nothing: no rule, no witness and no sight.
pub fn end_by_heart(memory: Memory, start: Situation, steps: [Action]) -> Situation? {
  claim result == known_end(memory, start, steps)

  var now = start
  for done, action in steps {
    invariant known_end(memory, now, steps[done..]) == known_end(memory, start, steps)

    now = try step_by_heart(memory, now, action)
  }

  now
}

fn step_by_heart(memory: Memory, now: Situation, action: Action) -> Situation? {
  claim result == known_step(memory, now, action)

  rule = try village.rule_for(now, action)
  :goes_on(change) = rule.outcome else return none
  next = try now.after(change)
  lesson = try memory.lessons.first_where(known => known.rule == rule)
  prove every dog: Dog {
    has_witness(memory.lessons, rule, dog) == lesson.witnesses.has(dog)
  }

  is_known = scenery.dogs_in_view(now).all(dog => lesson.witnesses.has(dog))
    and scenery.in_view(next).all(sight => memory.sights.has(sight))
  if is_known { next } else { none }
}

pub spec fn is_possible(now: Situation, steps: [Action]) -> Bool {
  first = steps.first() else return true
  rule = village.rule_for(now, first) else return false
  :goes_on(change) = rule.outcome else return true
  next = now.after(change) else return true
  is_possible(next, steps[1..])
}

pub spec fn known_end(memory: Memory, start: Situation, steps: [Action]) -> Situation? {
  first = steps.first() else return start
  known_end(memory, try known_step(memory, start, first), steps[1..])
}

pub spec fn known_step(memory: Memory, now: Situation, action: Action) -> Situation? {
  opaque

  rule = try village.rule_for(now, action)
  :goes_on(change) = rule.outcome else return none
  next = try now.after(change)
  is_known = has_lived(memory.lessons, rule)
    and (every dog: Dog {
      not can_see_dog(now, dog) or has_witness(memory.lessons, rule, dog)
    })
    and every sight in scenery.sights { not can_see(next, sight) or memory.sights.has(sight) }
  if is_known { next } else { none }
}
