import random
import ./diary { Diary, is_as_asked }
import ./planner { Reach }
import ./playing {
  game_after, pen_tiny, play, random_action, random_goal, to_church, to_green, waits,
}
import ./situation { Condition, dawn, eight }

fn ask(edit game: Game, goal: [Condition]) -> Journey? {
  follow(edit game, try Reach(game.memory, game.now).route(goal))
}

test "two mornings that each went well can be spliced into a surprise" {
  to_shop = [Action.go(:street)] + waits(18) + [:go(:butchers)]
  var game = game_after(to_shop + [:pick_up(:sausage), :whistle])
  play(edit game, to_shop + pen_tiny + [:wait, :wait, :wait, :wait, :go(:green), :whistle])
  goal: List<Condition> = [:at(:green), :so(:has_sausage)]

  journey = ask(edit game, goal) else panic("he has done each part")
  expect journey.is_surprised and journey.turns.last()?.end == :cornered(:bishop)
  expect game.now == dawn()
  expect ask(edit game, goal) is none
}

test "he halts at the sight of a dog that wasn't there before, and then plans around it" {
  var game = game_after(to_green + [:open(:garden), :go(:garden), :deliver(:letter), :go(:green)])
  play(edit game, [Action.shut(:garden)] + to_church + [:whistle])
  goal: List<Condition> = [:at(:church), :so(:has_lavender)]

  // He has never seen any good come of shutting the gate, so he doesn't bother.
  expect ask(edit game, goal)?.is_surprised == true
  expect game.now.place == :churchyard and game.now.is_so(:garden_gate_open)

  play(edit game, [:whistle])
  expect ask(edit game, goal)?.is_surprised == false
  expect game.now.place == :church and not game.now.is_so(:garden_gate_open)
}

test "a surprise on the last step is still a surprise" {
  var game = game_after(to_green + [:wait, :whistle])
  expect ask(edit game, [:at(:green), :from(eight + 28)])?.is_surprised == true
  expect game.now.minute == eight + 28
}

test "a shortcut is old steps, typed out, up to the first new thing" (seed: u32) {
  set_time_limit(120s)
  var rng = random.new(seed), diary = Diary.new()
  for _ in 0..16 {
    diary.wander(rng.below(24), edit rng)
    goal = random_goal(edit rng)
    route = Reach(diary.game.memory, diary.game.now).route(goal) else continue
    var skipping = copy diary.game
    journey = follow(edit skipping, route)

    var typed = 0, is_new = false
    while typed < route.size and not is_new {
      now = diary.game.now
      expect diary.lived.any(rule => rule.fits(now, route[typed]) and rule.outcome is :goes_on(_))
      is_new = diary.type(route[typed])
      typed += 1
    }

    expect skipping == diary.game
    expect journey.turns.size == typed and journey.is_surprised == is_new
    expect is_new or is_as_asked(skipping.now, goal)
  }
}

// Types out the last cornering but for its last step, up to the first new thing. Returns how many
// steps that was and whether it ended in one, or none if he wouldn't set off.
fn Diary.retype(edit self) -> (Int, Bool)? {
  morning = try @last_cornering()
  route = morning[..morning.size - 1].map(entry => entry.action)
  var heedless = copy @game
  for action in route {
    if (try heedless.act(action)).end is :cornered(_) { break }
  }

  for done, action in route {
    if @expects(@game.now, action) is none { return none }
    if @type(action) { return (done + 1, true) }
  }

  (route.size, false)
}

test "from any start, he retraces just what a diary of his mornings would" (seed: u32) {
  set_time_limit(120s)
  var rng = random.new(seed), diary = Diary.new()
  for _ in 0..16 {
    diary.wander(rng.below(40), edit rng)
    if rng.below(4) > 0 {
      for action in [Action.whistle] + waits(rng.below(12)) { _ = diary.type(action) }
    }

    var retracing = copy diary.game, by_hand = copy diary
    expected = by_hand.retype()
    expect retrace(edit retracing).map(journey => (Int(journey.turns.size), journey.is_surprised))
      == expected
    if expected is not none { diary = by_hand }
    expect retracing == diary.game
  }
}

test "from a fresh morning, he retraces to just where he stood before the dog" (seed: u32) {
  set_time_limit(120s)
  var rng = random.new(seed), diary = Diary.new()
  for _ in 0..16 {
    diary.wander(rng.below(40), edit rng)
    _ = diary.type(:whistle)
    morning = diary.last_cornering() else continue
    var game = copy diary.game
    expect retrace(edit game)?.is_surprised == false
    expect game.now == morning.last()?.stood
  }
}
