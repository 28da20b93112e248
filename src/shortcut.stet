// Takes a shortcut for real, one ordinary step at a time. That's either a planned route, or a
// morning that he retraces.
part proofs/shortcut

import ./game { Game, Turn }
import ./memory { Foresight, Memory, has_lived, has_witness, keeps_all }
import ./names { Dog }
import ./rule { Action }
import ./situation { Situation, dawn }
import ./trail { is_possible, known_end, known_step }
import ./village/scenery { can_see, can_see_dog }
import ./village/village

// The turns that were taken. If there was a surprise, it came in the last of them.
pub data Journey { turns: List<Turn>, is_surprised: Bool }

pub fn follow(edit game: Game, route: [Action]) -> Journey {
  // The route has to be one that he foresees, as the planner's are.
  proved require game.memory.end_of_route(game.now, route) is not none

  // No step turns out to be unknown or refused. The two exceptions keep counts that could overflow.
  claim never panics except [Memory.learn, Memory.wake_again]

  // Unless he's surprised, he ends up where he expected to.
  claim result.is_surprised or (old game.memory).end_of_route(old game.now, route) == game.now

  // It leaves the game, memory and all, just as typing the steps that it took would have.
  claim result.turns.size <= route.size and game == typed(old game, route[..result.turns.size])

  // Each of those was a step that he had already experienced.
  claim every i in 0..result.turns.size { is_known(typed(old game, route[..i]), route[i]) }

  // It halts at the first step that doesn't go as he remembers, and at no other.
  claim if result.is_surprised { result.turns.size > 0 } else { result.turns.size == route.size }
  claim every i in 0..result.turns.size {
    goes_as_remembered(typed(old game, route[..i]), route[i])
      == (i < result.turns.size - 1 or not result.is_surprised)
  }

  // Put another way, it halts at the first step that teaches him something, and at no other. He
  // forgets nothing, so the same thing can't halt him twice.
  claim is_familiar(old game, route[..result.turns.size], result.is_surprised)

  // Steps that he knows by heart hold no surprise.
  claim if known_end(old game.memory, old game.now, route) is not none { not result.is_surprised }

  // The turns name the steps that he took.
  claim every i, turn in result.turns { turn.lesson.rule.action == route[i] }
  claim keeps_all(old game.memory, game.memory)

  spec start = game
  var turns = List<Turn>()
  for done, action in route {
    invariant turns.size == done and game == typed(start, route[..done])
    invariant is_familiar(start, route[..done], ends_in_news: false)
    invariant knows_the_same(start.memory, game.memory)
    invariant start.memory.end_of_route(game.now, route[done..])
      == start.memory.end_of_route(start.now, route)
    invariant known_end(start.memory, start.now, route) is none
      or known_end(start.memory, game.now, route[done..]) is not none

    proof known_is_no_news(start.memory, game, action)
    proof expects_the_same(start.memory, game.memory, game.now, action)
    proof memory_is_reliable(game, action)
    proof only_news_surprises(game, action)
    proof foreseen_is_old_hat(game, action)
    expected = game.memory.foresee(game.now, action) else panic("a route has only known steps")
    turn = game.act(action) else panic("a step that he foresees is never refused")
    is_surprised = is_surprise(expected, turn)
    turns.push(turn)
    proof one_more_step(start, route, done, is_surprised)
    if is_surprised { return Journey { turns, is_surprised } }
  }

  Journey { turns, is_surprised: false }
}

// Repeats the morning that got him cornered, from where he stands. Returns none if he doesn't set
// off.
pub fn retrace(edit game: Game) -> Journey? {
  claim if result is some(journey) {
    is_retrace(old game, journey.turns.map(turn => turn.lesson.rule.action), game)
  } else {
    game == old game
  }

  claim sets_off_as_he_should(old game, result is not none)
  claim keeps_all(old game.memory, game.memory)
  claim if result is some(journey) and old game.now == dawn() {
    not journey.is_surprised and (old game).before_the_dog() == game.now
  }

  proof known_is_foreseen(game, game.now, game.to_retrace)
  route = game.to_retrace
  if route.is_empty() or not trail.can_be_done(game.now, route) { return none }

  // At another time of the morning, he may not foresee every step. He can't take such a step, or
  // halt for it, so then he only sets off if a surprise would halt him first.
  foreseen = game.memory.count_foreseen(game.now, route)
  var after = game
  journey = follow(edit after, route[..foreseen])
  if foreseen < route.size and not journey.is_surprised { return none }
  game = after
  journey
}

// These steps begin the morning to retrace, typing them gives the same game, and they go on until
// they teach him something or that morning runs out.
pub spec fn is_retrace(was: Game, steps: [Action], now: Game) -> Bool {
  steps.size > 0
    and steps.is_prefix_of(was.to_retrace)
    and now == typed(was, steps)
    and (is_familiar(was, steps, ends_in_news: true)
      or (is_familiar(was, steps, ends_in_news: false) and steps == was.to_retrace))
}

// He never does without a morning whose steps could all be done. Given one, he always does if he
// foresees them all. A fresh morning is enough for both.
pub spec fn sets_off_as_he_should(game: Game, sets_off: Bool) -> Bool {
  if game.to_retrace.is_empty() { return not sets_off }
  if game.now == dawn() { return sets_off }
  if not is_possible(game.now, game.to_retrace) { return not sets_off }
  sets_off or game.memory.end_of_route(game.now, game.to_retrace) is none
}

fn is_surprise(expected: Foresight, turn: Turn) -> Bool {
  turn.lesson.rule.rank != expected.rank
    or turn.end != :standing(expected.next)
    or not turn.new_sights.is_empty()
}

// He has taken each of these steps before, in front of the dogs that are there. None teaches him
// anything, except the last if `ends_in_news`.
pub spec fn is_familiar(game: Game, steps: [Action], ends_in_news: Bool) -> Bool {
  opaque

  every i in 0..steps.size {
    is_old_hat(typed(game, steps[..i]), steps[i])
      and is_news(typed(game, steps[..i]), steps[i]) == (ends_in_news and i == steps.size - 1)
  }
}

// The game after these actions have been typed, one by one.
pub spec fn typed(game: Game, actions: [Action]) -> Game {
  last = actions.last() else return game
  tried(typed(game, actions[..actions.size - 1]), last).0
}

// For claims, which can't call `Game.act` because it edits the game.
pub fn tried(take game: Game, action: Action) -> (Game, Turn?) {
  turn = game.act(action)
  (game, turn)
}

spec fn is_known(game: Game, action: Action) -> Bool {
  game.memory.foresee(game.now, action) is not none
}

spec fn goes_as_remembered(game: Game, action: Action) -> Bool {
  game.memory.foresee(game.now, action) is some(expected)
    and tried(game, action).1 is some(turn)
    and turn.lesson.rule.rank == expected.rank
    and turn.end == :standing(expected.next)
    and turn.new_sights.is_empty()
}

// He has lived through a rule that fits this step and leaves him standing, with these dogs
// watching.
spec fn is_old_hat(game: Game, action: Action) -> Bool {
  any lesson in game.memory.lessons {
    lesson.rule.fits(game.now, action)
      and lesson.rule.outcome is :goes_on(_)
      and every dog: Dog { not can_see_dog(game.now, dog) or lesson.witnesses.has(dog) }
  }
}

// The step runs into a rule that he has never lived through, or a sight that he has never seen.
spec fn is_news(game: Game, action: Action) -> Bool {
  village.rule_for(game.now, action) is some(rule)
    and (not has_lived(game.memory.lessons, rule) or any sight in scenery.sights {
      can_see(tried(game, action).0.now, sight) and not game.memory.sights.has(sight)
    })
}
