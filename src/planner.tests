import random
import ./diary { Diary, is_as_asked }
import ./playing { game_after, random_goal, to_church, to_green, waits }
import ./rule { Outcome, Rule }
import ./situation { Change, Minutes, dawn }

// The route that he'd take from dawn, after a life of these actions.
fn route_after(life: [Action], goal: [Condition]) -> List<Action>? {
  game = game_after(life + [Action.whistle])
  Reach(game.memory, game.now).route(goal)
}

test "he knows no way to where he hasn't been, and needs none to where he is" {
  expect route_after(to_green, [:at(:lane)]) is none
  expect route_after(to_green, [:at(:office)]) == []
}

test "he leaves out what made no difference" {
  dawdle: List<Action> = [:open(:garden), :wait, :shut(:garden), :go(:street), :go(:green)]
  expect route_after(to_green + dawdle + to_church, [:at(:church)]) == to_green + to_church
}

test "he splices mornings into a route that no one of them took" {
  lavender: List<Action> = [:open(:garden), :go(:garden), :deliver(:letter), :go(:green)]
  life = to_green + lavender + [:whistle] + to_green + [:go(:lane)]
  expect route_after(life, [:at(:lane), :so(:has_lavender)]) == to_green + lavender + [:go(:lane)]
}

test "a deadline can be met on the minute, and not before" {
  expect route_after(to_green + to_church, [:at(:church), :by(eight + 19)]) is not none
  expect route_after(to_green + to_church, [:at(:church), :by(eight + 18)]) is none
}

test "he kills time by waiting if he ever has, and by pacing if he hasn't" {
  paced: List<Action> = [:go(:street), :go(:office), :go(:street)]
  goal: List<Condition> = [:at(:street), :from(eight + 6)]
  expect route_after(paced, goal) == paced
  expect route_after(paced + [:feed(:pickle), :wait], goal) == [Action.go(:street)] + waits(4)
}

test "he waits as late as he can" {
  life = [Action.wait] + to_green + [:wait]
  expect route_after(life, [:at(:green), :from(eight + 9)]) == to_green + waits(3)
}

// A memory of steps that each just pass some minutes in the post office.
fn knowing(steps: [(Action, Minutes)]) -> Memory {
  var memory = Memory.new()
  for rank, (action, minutes) in steps {
    outcome = Outcome.goes_on(Change { minutes })
    _ = memory.learn(Rule { rank, place: :office, action, outcome }, [])
  }

  memory
}

test "he'd rather pace for the whole hour than give one thing away" {
  gift = each(Action.feed(:pickle), :throw_ball)
  memory = knowing([(gift, 60), (:pat(:pickle), 1)])
  expect Reach(memory, dawn()).route([:from(nine)]) == List.filled(60, Action.pat(:pickle))
}

test "he gives things away to save a minute" {
  memory = knowing([(:pat(:pickle), 3), (:feed(:pickle), 1)])
  expect Reach(memory, dawn()).route([:from(eight + 2)]) == List.filled(2, Action.feed(:pickle))
}

test "of routes that give nothing away, he takes the one with the fewest steps" {
  memory = knowing([(:pat(:pickle), 1), (:pat(:major), 2), (:pat(:tiny), 1)])
  expect Reach(memory, dawn()).route([:from(eight + 4)]) == List.filled(2, Action.pat(:major))
}

// The things that have left his bag for a dog, and the steps other than waits.
type Cost = (Int, Int)

fn cost_after(cost: Cost, before: Situation, action: Action, after: Situation) -> Cost {
  balls = if before.is_so(:has_ball) and not after.is_so(:has_ball) { 1 } else { 0 }
  (cost.0 + before.biscuits - after.biscuits + balls, cost.1 + if action == :wait { 0 } else { 1 })
}

// Tries every action from every situation, and does so again whenever one is reached more cheaply.
fn cheapest_costs(diary: Diary) -> Map<Situation, Cost> {
  var costs = Map.of_pairs([(diary.game.now, (0, 0))]), pending = Deque<Situation>()
  pending.push_back(diary.game.now)
  while pending.pop_front() is some(now) {
    for rule in diary.lived {
      if rule.place != now.place { continue }
      next = diary.expects(now, rule.action) else continue
      cost = cost_after(costs[now], now, rule.action, next)
      if costs.get(next) is some(known) and known <= cost { continue }
      costs[next] = cost
      pending.push_back(next)
    }
  }

  costs
}

test "he finds the best route that a diary of his mornings holds" (seed: u32, steps: u8) {
  set_time_limit(120s)
  var rng = random.new(seed), diary = Diary.new()
  diary.wander(steps, edit rng)
  costs = cheapest_costs(diary)
  reach = Reach(diary.game.memory, diary.game.now)
  for place in Place.all {
    for goal in [[Condition.at(place), :biscuits(rng.below(4))], random_goal(edit rng)] {
      best = costs
        .filter_map((end, cost) => {
          if is_as_asked(end, goal) { some((Int(end.minute), cost)) } else { none }
        })
        .min()

      route = reach.route(goal) else {
        expect best is none
        continue
      }

      var now = diary.game.now, cost = (0, 0)
      for at, action in route {
        next = diary.expects(now, action) else panic("he has never done that")

        // He never waits before a step if he could as well wait after it.
        if action == :wait and route.get(at + 1) is some(following) and following != :wait {
          sooner = diary.expects(now, following)
          expect sooner is not some(there)
            or diary.expects(there, :wait) != diary.expects(next, following)
        }

        cost = cost_after(cost, now, action, next)
        now = next
      }

      expect is_as_asked(now, goal) and best == (Int(now.minute), cost)
    }
  }
}
