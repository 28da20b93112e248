// Takes a planned route for real, one ordinary step at a time.
import ./game { Game, Turn }
import ./memory { Foresight }
import ./rule { Action }

// The turns that were taken. If there was a surprise, it came in the last of them.
pub data Journey { turns: List<Turn>, is_surprised: Bool }

// The route has to be one that he foresees, as the planner's are.
pub fn follow(edit game: Game, route: [Action]) -> Journey {
  // It leaves the game, memory and all, just as typing the steps that it took would have.
  claim result.turns.size <= route.size and game == typed(old game, route[..result.turns.size])

  // Each of those was a step that he had already experienced.
  claim every i in 0..result.turns.size { is_known(typed(old game, route[..i]), route[i]) }

  // It halts at the first step that doesn't go as he remembers, and at no other.
  claim if result.is_surprised { result.turns.size > 0 } else { result.turns.size == route.size }
  claim every i in 0..result.turns.size {
    goes_as_remembered(typed(old game, route[..i]), route[i])
      == (i < result.turns.size - 1 or not result.is_surprised)
  }

  spec start = game
  var turns = List<Turn>()
  for done, action in route {
    invariant turns.size == done and game == typed(start, route[..done])
    invariant every i in 0..done { goes_as_remembered(typed(start, route[..i]), route[i]) }

    expected = game.memory.foresee(game.now, action) else panic("a route has only known steps")
    turn = game.act(action) else panic("a step that he foresees is never refused")
    is_surprised = is_surprise(expected, turn)
    turns.push(turn)
    if is_surprised { return Journey { turns, is_surprised } }
  }

  Journey { turns, is_surprised: false }
}

fn is_surprise(expected: Foresight, turn: Turn) -> Bool {
  turn.lesson.rule.rank != expected.rank
    or turn.end != :standing(expected.next)
    or not turn.new_sights.is_empty()
}

// The game after these actions have been typed, one by one.
spec fn typed(game: Game, actions: [Action]) -> Game {
  last = actions.last() else return game
  tried(typed(game, actions[..actions.size - 1]), last).0
}

fn tried(take game: Game, action: Action) -> (Game, Turn?) {
  turn = game.act(action)
  (game, turn)
}

spec fn is_known(game: Game, action: Action) -> Bool {
  game.memory.foresee(game.now, action) is not none
}

spec fn goes_as_remembered(game: Game, action: Action) -> Bool {
  game.memory.foresee(game.now, action) is some(expected)
    and tried(game, action).1 is some(turn)
    and turn.lesson.rule.rank == expected.rank
    and turn.end == :standing(expected.next)
    and turn.new_sights.is_empty()
}
