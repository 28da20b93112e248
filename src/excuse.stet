// The postman says why he can't take a shortcut, and what he could do in its place.
import ./memory { Memory }
import ./page { series }
import ./planner { Reach }
import ./situation { Condition, clock, dawn, describe }

// Only for a goal that isn't within `here`, which is his reach from where he stands.
pub fn no_route(memory: Memory, here: Reach, goal: [Condition]) -> Text {
  fresh = Reach(memory, dawn())
  if fresh.best(goal) is some(end) {
    return """
      'Not from here. From a fresh morning I could do it by {clock(end.minute)}.' ("whistle" gives
      this one up, and then "again" asks again.)
      """
  }

  wishes = goal.filter(part => not is_about_time(part))
  times = describe(goal.filter(part => is_about_time(part)))
  if wishes.is_empty() { return "'I don't know how to be anywhere {times}.'" }
  if here.best(wishes) is some(end) {
    return "'I can be {describe(wishes)} at {clock(end.minute)}, but I don't know how to do it {times}.'"
  }

  if fresh.best(wishes) is some(end) {
    return """
      'From a fresh morning I could be {describe(wishes)} at {clock(end.minute)}, but I don't know
      how to do it {times}.'
      """
  }

  unknown = wishes.filter(wish => not is_within(here, fresh, [wish]))
  if not unknown.is_empty() {
    phrases = unknown.map(wish => wish.phrase())
    return "'I don't know how to end up {series(phrases, ", or ")}. You'll have to show me.'"
  }

  for wish in reverse wishes {
    others = wishes.filter(other => other != wish)
    if is_within(here, fresh, others) {
      return """
        'I know how to end up {describe(others)}, and I know how to end up {wish.phrase()}. But
        nothing that's worked so far adds up to both.'
        """
    }
  }

  "'I can do any one of those. Nothing that's worked so far adds up to all of them.'"
}

fn is_about_time(condition: Condition) -> Bool { condition is :from(_) | :by(_) }

fn is_within(here: Reach, fresh: Reach, goal: [Condition]) -> Bool {
  here.best(goal) is not none or fresh.best(goal) is not none
}
