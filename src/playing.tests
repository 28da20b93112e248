// Helpers that play the game for other modules' tests.
import random
import ./game { Game }
import ./names { Fact, Place }
import ./rule { Action }
import ./session { Session }
import ./situation { Condition, eight }
import ./village/village

pub const to_green: List<Action> = [:go(:street), :feed(:pickle), :go(:green)]

// From the green.
pub const to_church: List<Action> =
  [:go(:lane), :go(:bridge), :feed(:salt), :pat(:pepper)] + [:go(:churchyard), :go(:church)]

// From the butcher's.
pub const pen_tiny: List<Action> = [:go(:alley), :open(:yard), :feed(:tiny), :shut(:yard)]

pub fn waits(count: Int) -> List<Action> { List.filled(count, Action.wait) }

pub fn play(edit game: Game, actions: [Action]) {
  for action in actions {
    _ = game.act(action) else panic("he can't {action.command()}")
  }
}

pub fn game_after(actions: [Action]) -> Game {
  var game = Game.new()
  play(edit game, actions)
  game
}

// Any action that can be done now, short of winning. It's seldom one that he's cornered for, so
// that a random player gets a long way from the post office.
pub fn random_action(game: Game, edit rng: random.Rng) -> Action {
  here = village.rules.filter(rule => rule.fits(game.now, rule.action))
  loop {
    action = here[rng.below(here.size)].action
    outcome = village.rule_for(game.now, action)?.outcome
    if outcome is some(:goes_on(_)) or (outcome is some(:cornered(_)) and rng.below(12) == 0) {
      return action
    }
  }
}

pub fn random_goal(edit rng: random.Rng) -> List<Condition> {
  var goal: List<Condition> = [:at(Place.all[rng.below(Place.all.size)])]
  if rng.below(2) == 0 { goal.push(:so(Fact.all[rng.below(Fact.all.size)])) }
  if rng.below(3) == 0 { goal.push(:from(eight + rng.below(60))) }
  if rng.below(6) == 0 {
    goal.push_unique(if rng.below(2) == 0 { :so(:rocket_gone) } else { :not_so(:rocket_gone) })
  }

  goal
}

// Returns the lines of the reply. It fails if the line isn't understood.
pub fn obey_line(edit session: Session, line: Str) -> List<Text> {
  :play(order) = session.read(line) else panic("only a sitting deals with that line")
  session.obey(order).lines
}

// Types orders that are separated by semicolons, and returns the last reply as one line.
pub fn type_into(edit session: Session, orders: Str) -> ignorable Text {
  var reply = ""
  for line in orders.split(';') { reply = obey_line(edit session, line).join(" ") }
  reply.words().list().join(" ")
}
