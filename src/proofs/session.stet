// What each order does to the game. The claims in session.stet hold its code to these.
part of session

pub spec fn obeys(was: Session, now: Session, order: Order) -> Bool {
  match order {
    :ask(_) => now == was
    :act(action) => takes_step(was, now, action)
    :wait(minutes) => now == Session { ..was, game: waited(was.game, minutes) }
    :skip_to(goal) => skips_to(was, now, goal)
    :get_here(thing) => gets(was, now, thing)
    :again => if was.last_goal is some(goal) { skips_to(was, now, goal) } else { now == was }
    :retrace => retraces(was, now)
  }
}

// Only winning ends the game. What "again" and "steps" refer to stays as it was.
spec fn takes_step(was: Session, now: Session, action: Action) -> Bool {
  (game, turn) = tried(was.game, action)
  now == Session { ..was, game, is_won: was.is_won or turn?.end == :won }
}

// A wait runs its full length, unless the morning ends first.
spec fn waited(game: Game, minutes: Int) -> Game {
  if minutes <= 0 { return game }
  next = tried(game, :wait).0
  if next.memory.morning != game.memory.morning { next } else { waited(next, minutes - 1) }
}

// If he's there already or knows no way, asking costs nothing. Otherwise he sets off.
spec fn skips_to(was: Session, now: Session, goal: [Condition]) -> Bool {
  now.last_goal == goal
    and now.is_won == was.is_won
    and if was.game.now.is_as_requested(goal)
        or not has_route(was.game.memory, was.game.now, goal) {
          now.game == was.game
        } else {
          is_shortcut(was.game, now.last_steps, now.game, goal)
        }
}

// If he has the thing or knows a way to it, that's a request like any other. If not, he just tries.
spec fn gets(was: Session, now: Session, thing: Thing) -> Bool {
  goal: List<Condition> = [:so(thing.is_carried)]
  if was.game.now.is_so(thing.is_carried) or has_route(was.game.memory, was.game.now, goal) {
    skips_to(was, now, goal)
  } else {
    takes_step(was, now, :pick_up(thing))
  }
}

// These steps begin the best route, typing them gives the same game, and they go on until they
// teach him something or reach the goal.
spec fn is_shortcut(was: Game, steps: [Action], now: Game, goal: [Condition]) -> Bool {
  steps.size > 0
    and (any route: List<Action> {
      is_best(was.memory, was.now, goal, route) and steps.is_prefix_of(route)
    })
    and now == typed(was, steps)
    and (is_familiar(was, steps, ends_in_news: true)
      or (is_familiar(was, steps, ends_in_news: false) and now.now.is_as_requested(goal)))
}

// Unless he sets off, nothing changes, and what "again" asks for never does. From a fresh morning
// he ends just as he stood before the dog.
spec fn retraces(was: Session, now: Session) -> Bool {
  sets_off = now != was
  sets_off_as_he_should(was.game, sets_off)
    and if sets_off {
      now.last_goal == was.last_goal
        and now.is_won == was.is_won
        and is_retrace(was.game, now.last_steps, now.game)
        and (was.game.now != dawn() or was.game.before_the_dog() == now.game.now)
    }
}
