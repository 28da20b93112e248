// Ties what a request for Rocket means to what can be seen. It's not part of the planner, which
// knows nothing of the village.
import /src/planner { Reach }
import /src/situation { Condition, Situation }
import /src/village/scenery

// Whatever he says about a request, he has from `Reach.best`. He only says that Rocket is about if
// he could be seen on the green, and that he's gone if he couldn't.
pub proof fn rocket_is_where_he_says(reach: Reach, goal: [Condition]) {
  claim if reach.best(goal) is some(end) {
    is_seen = scenery.can_see_dog(Situation { ..end, place: :green }, :rocket)
    (is_seen or not goal.has(:not_so(:rocket_gone)))
      and not (is_seen and goal.has(:so(:rocket_gone)))
  }
}
