// Follows a list of steps through the village, without taking them.
import ./memory { Memory }
import ./rule { Action }
import ./situation { Situation }
import ./village/scenery
import ./village/village

// Whether each step could be done when its turn came. No turn comes after the morning has ended.
pub fn can_be_done(start: Situation, steps: [Action]) -> Bool {
  var now = start
  for action in steps {
    rule = village.rule_for(now, action) else return false
    :goes_on(change) = rule.outcome else break
    now = now.after(change) else break
  }

  true
}

// Where these steps really lead. Returns none unless each leaves him standing, and would teach him
// nothing: no rule, no witness and no sight.
pub fn end_by_heart(memory: Memory, start: Situation, steps: [Action]) -> Situation? {
  var now = start
  for action in steps { now = try step_by_heart(memory, now, action) }
  now
}

fn step_by_heart(memory: Memory, now: Situation, action: Action) -> Situation? {
  rule = try village.rule_for(now, action)
  :goes_on(change) = rule.outcome else return none
  next = try now.after(change)
  lesson = try memory.lessons.first_where(known => known.rule == rule)
  is_known = scenery.dogs_in_view(now).all(dog => lesson.witnesses.has(dog))
    and scenery.in_view(next).all(sight => memory.sights.has(sight))
  if is_known { next } else { none }
}
