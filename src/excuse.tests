import random
import ./diary { Diary }
import ./names { Fact }

test "he says that he has never tried a step only if his diary agrees" (seed: u32) {
  set_time_limit(120s)
  var rng = random.new(seed), diary = Diary.new()
  diary.wander(rng.below(48), edit rng)
  (memory, now) = (diary.game.memory, diary.game.now)
  reach = Reach(memory, now)
  for place in memory.places {
    for wish in [Condition.biscuits(3), :not_so(Fact.all[rng.below(Fact.all.size)])] {
      goal = [Condition.at(place), wish]
      if reach.best(goal) is not none { continue }
      excuse = no_route(memory, now, reach, goal)
      for rule in diary.lived {
        step = "\"{rule.action.command()}\" {rule.place.preposition} {rule.place.title}"
        expect not excuse.contains("never tried {step}")
      }
    }
  }
}
