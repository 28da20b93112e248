// Takes a planned route for real, one ordinary step at a time.
import ./game { Game, Turn }
import ./memory { Foresight }
import ./rule { Action }

// The turns that were taken. If there was a surprise, it came in the last of them.
pub data Journey { turns: List<Turn>, is_surprised: Bool }

// The route has to be one that he foresees, as the planner's are.
pub fn follow(edit game: Game, route: [Action]) -> Journey {
  var turns = List<Turn>()
  for action in route {
    expected = game.memory.foresee(game.now, action) else panic("a route has only known steps")
    turn = game.act(action) else panic("a step that he foresees is never refused")
    is_surprised = is_surprise(expected, turn)
    turns.push(turn)
    if is_surprised { return Journey { turns, is_surprised } }
  }

  Journey { turns, is_surprised: false }
}

fn is_surprise(expected: Foresight, turn: Turn) -> Bool {
  turn.lesson.rule.rank != expected.rank
    or turn.end != :standing(expected.next)
    or not turn.new_sights.is_empty()
}
