import random
import ./diary { Diary, is_as_asked }
import ./names { Fact }
import ./playing { random_goal }
import ./situation { eight }

test "he says that he has never tried a step only if his diary agrees" (seed: u32) {
  set_time_limit(120s)
  var rng = random.new(seed), diary = Diary.new()
  diary.wander(rng.below(48), edit rng)
  (memory, now) = (diary.game.memory, diary.game.now)
  reach = Reach(memory, now)
  for place in memory.places {
    for wish in [Condition.biscuits(3), :not_so(Fact.all[rng.below(Fact.all.size)])] {
      goal = [Condition.at(place), wish]
      if reach.best(goal) is not none { continue }
      excuse = no_route(memory, now, reach, goal)
      for rule in diary.lived {
        step = "\"{rule.action.command()}\" {rule.place.preposition} {rule.place.title}"
        expect not excuse.contains("never tried {step}")
      }
    }
  }
}

// Whether his diary would hold a route from where he stands, if he could always wait in this place.
fn would_waiting_do(diary: Diary, place: Place, goal: [Condition]) -> Bool {
  var found = Set.of([diary.game.now]), pending: List<Situation> = [diary.game.now]
  while pending.pop() is some(now) {
    if is_as_asked(now, goal) { return true }
    var nexts = diary.lived
      .filter(rule => rule.place == now.place)
      .filter_map(rule => diary.expects(now, rule.action))
    if now.place == place and now.after(Change {}) is some(later) { nexts.push(later) }
    for next in nexts {
      if found.has(next) { continue }
      found.add(next)
      pending.push(next)
    }
  }

  false
}

test "he suggests waiting in the place that's named whenever his diary says it would do" (
  seed: u32,
) {
  set_time_limit(120s)
  var rng = random.new(seed), diary = Diary.new()
  diary.wander(rng.below(48), edit rng)
  (memory, now) = (diary.game.memory, diary.game.now)
  (reach, fresh) = (Reach(memory, now), Reach(memory, dawn()))
  for place in memory.places {
    minute = eight + rng.below(61)
    for goal in [[Condition.from(minute), :by(minute), :at(place)], random_goal(edit rng)] {
      if reach.best(goal) is not none { continue }
      named = goal.filter_map(part => if part is :at(there) { some(there) } else { none })[0]
      (excuse, hint) = no_route(memory, now, reach, goal).replace("\n", " ").cut_text(" Mind you, ")
      is_too_late = fresh.best(goal) is not none
      expect excuse.starts_with("'Not from here.") == is_too_late
      if not would_waiting_do(diary, named, goal) {
        expect hint is none or not is_too_late
        continue
      }

      step = "\"wait\" {named.preposition} {named.title}"
      tried = if diary.lived.any(rule => rule.place == named and rule.action == :wait) {
        "only tried {step} in other circumstances"
      } else {
        "never tried {step}"
      }

      advice = if is_too_late {
        ` ("whistle" gives this one up, and then "again" asks again.)`
      } else {
        ""
      }

      expect hint == "I've {tried}.'{advice}"
    }
  }
}
