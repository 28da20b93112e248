import random
import ./game { Game }
import ./playing { game_after, random_action, to_church, to_green, waits }

// The route that he'd take from dawn, after a life of these actions.
fn route_after(life: [Action], goal: [Condition]) -> List<Action>? {
  game = game_after(life + [Action.whistle])
  Reach(game.memory, game.now).route(goal)
}

test "he knows no way to where he hasn't been, and needs none to where he is" {
  expect route_after(to_green, [:at(:lane)]) is none
  expect route_after(to_green, [:at(:office)]) == []
}

test "he leaves out what made no difference" {
  dawdle: List<Action> = [:open(:garden), :wait, :shut(:garden), :go(:street), :go(:green)]
  expect route_after(to_green + dawdle + to_church, [:at(:church)]) == to_green + to_church
}

test "he splices mornings into a route that no one of them took" {
  lavender: List<Action> = [:open(:garden), :go(:garden), :deliver(:letter), :go(:green)]
  life = to_green + lavender + [:whistle] + to_green + [:go(:lane)]
  expect route_after(life, [:at(:lane), :so(:has_lavender)]) == to_green + lavender + [:go(:lane)]
}

test "a deadline can be met on the minute, and not before" {
  expect route_after(to_green + to_church, [:at(:church), :by(eight + 19)]) is not none
  expect route_after(to_green + to_church, [:at(:church), :by(eight + 18)]) is none
}

test "he kills time by waiting if he ever has, and by pacing if he hasn't" {
  paced: List<Action> = [:go(:street), :go(:office), :go(:street)]
  goal: List<Condition> = [:at(:street), :from(eight + 6)]
  expect route_after(paced, goal) == paced
  expect route_after(paced + [:feed(:pickle), :wait], goal) == [Action.go(:street)] + waits(4)
}

test "he waits as late as he can" {
  life = [Action.wait] + to_green + [:wait]
  expect route_after(life, [:at(:green), :from(eight + 9)]) == to_green + waits(3)
}

// Tries every action from every situation, in no particular order.
fn all_foreseen(memory: Memory, now: Situation, edit found: Set<Situation>) {
  if not found.add(now) { return }
  for lesson in memory.lessons {
    if memory.foresee(now, lesson.rule.action) is some(step) {
      all_foreseen(memory, step.next, edit found)
    }
  }
}

test "he finds the earliest route that his memory holds" (seed: u32, steps: u8) {
  set_time_limit(120s)
  var rng = random.new(seed), game = Game.new(), found = Set<Situation>()
  for _ in 0..steps { _ = game.act(random_action(game, edit rng)) }
  all_foreseen(game.memory, game.now, edit found)
  reach = Reach(game.memory, game.now)
  for place in Place.all {
    biscuits = rng.below(4)
    goal: List<Condition> = [:at(place), :biscuits(biscuits)]
    fitting = found.keys().filter(end => end.place == place and end.biscuits >= biscuits)
    route = reach.route(goal) else {
      expect fitting == []
      continue
    }

    var now = game.now
    for action in route {
      now = game.memory.foresee(now, action)?.next else panic("unforeseen")
    }

    expect fitting.has(now) and fitting.all(end => end.minute >= now.minute)
  }
}
