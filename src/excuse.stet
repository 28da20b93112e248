// The postman says why he knows no route to what was asked for, and what he could do in its place.
import ./memory { Memory }
import ./names { Place }
import ./page { series }
import ./planner { Reach }
import ./rule { Action, Rule }
import ./situation { Change, Condition, Situation, clock, dawn, describe }

// Only for a goal that isn't within `here`, which is his reach from where he stands.
pub fn no_route(memory: Memory, now: Situation, here: Reach, goal: [Condition]) -> Text {
  fresh = Reach(memory, dawn())
  wait = missing_wait(memory, now, goal)
  if fresh.best(goal) is some(end) {
    return """
      'Not from here. From a fresh morning I could do it by {clock(end.minute)}.{hint(memory, wait)}'
      ("whistle" gives this one up, and then "again" asks again.)
      """
  }

  step = wait else missing_step(memory, now, goal) else missing_step(memory, dawn(), goal)
  "'{shortfall(here, fresh, goal)}{hint(memory, step)}'"
}

fn hint(memory: Memory, step: (Place, Action)?) -> Text {
  (place, action) = step else return ""
  " Mind you, {admission(memory, place, action)}."
}

// A step that he can't foresee may still be one that he has taken, with Pickle fed, say.
fn admission(memory: Memory, place: Place, action: Action) -> Text {
  step = "\"{action.command()}\" {place.preposition} {place.title}"
  if memory.actions_at(place).has(action) {
    "I've only tried {step} in other circumstances"
  } else {
    "I've never tried {step}"
  }
}

// A wait in the place that the goal names, if that's all that he lacks from where he stands.
fn missing_wait(memory: Memory, now: Situation, goal: [Condition]) -> (Place, Action)? {
  place = try Place.all.first_where(place => goal.has(:at(place)))
  if Reach(memory.supposing_any_dog(waiting(place)), now).best(goal) is none { return none }
  (place, :wait)
}

fn waiting(place: Place) -> Rule { Rule { place, action: :wait, outcome: :goes_on(Change {}) } }

// Finds an untried step that the goal hinges on. Guesses are given up one by one until there's no
// route left, and the last to go is the answer.
fn missing_step(memory: Memory, start: Situation, goal: [Condition]) -> (Place, Action)? {
  var guesses = obvious_guesses(memory), missing: (Place, Action)? = none
  while Reach(memory.supposing(guesses), start).route(goal) is some(route) {
    step = first_untried(memory, start, route) else panic("the goal is out of his real reach")
    guesses.retain(guess => (guess.place, guess.action) != step)
    missing = step
  }

  missing
}

// That he could wait anywhere that he has been, and walk back any way that he has come.
fn obvious_guesses(memory: Memory) -> List<Rule> {
  waits = memory.places.map(place => waiting(place))
  waits + memory.lessons.filter_map(lesson => way_back(lesson.rule))
}

fn way_back(rule: Rule) -> Rule? {
  (:go(to), :goes_on(change)) = (rule.action, rule.outcome) else return none
  back = Change { minutes: change.minutes, to: rule.place }
  Rule { place: to, action: :go(rule.place), when: rule.when, outcome: :goes_on(back) }
}

fn first_untried(memory: Memory, start: Situation, route: [Action]) -> (Place, Action)? {
  var now = start
  for action in route {
    now = memory.foresee(now, action)?.next else return (now.place, action)
  }

  none
}

fn shortfall(here: Reach, fresh: Reach, goal: [Condition]) -> Text {
  wishes = goal.filter(part => not is_about_time(part))
  times = describe(goal.filter(part => is_about_time(part)))
  if wishes.is_empty() { return "I don't know how to be anywhere {times}." }
  if here.best(wishes) is some(end) {
    return "I can be {describe(wishes)} at {clock(end.minute)}, but I don't know how to do it {times}."
  }

  if fresh.best(wishes) is some(end) {
    return """
      From a fresh morning I could be {describe(wishes)} at {clock(end.minute)}, but I don't know
      how to do it {times}.
      """
  }

  unknown = wishes.filter(wish => not is_within(here, fresh, [wish]))
  if not unknown.is_empty() {
    phrases = unknown.map(wish => wish.phrase())
    return "I don't know how to end up {series(phrases, ", or ")}. You'll have to show me."
  }

  for wish in reverse wishes {
    others = wishes.filter(other => other != wish)
    if is_within(here, fresh, others) {
      return """
        I know how to end up {describe(others)}, and I know how to end up {wish.phrase()}. But
        nothing that's worked so far adds up to both.
        """
    }
  }

  "I can do any one of those. Nothing that's worked so far adds up to all of them."
}

fn is_about_time(condition: Condition) -> Bool { condition is :from(_) | :by(_) }

fn is_within(here: Reach, fresh: Reach, goal: [Condition]) -> Bool {
  here.best(goal) is not none or fresh.best(goal) is not none
}
