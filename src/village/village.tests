import /src/names { Dog, Home, Thing }
import /src/playing { pen_tiny, to_green, waits }
import /src/situation { dawn }

type End = standing(Situation) | cornered(Dog) | won | refused(Action) | too_late

// Does these things from dawn, until one of them ends the morning.
fn end_of(actions: [Action]) -> End {
  var now = dawn()
  for action in actions {
    rule = rule_for(now, action) else return :refused(action)
    match rule.outcome {
      :goes_on(change) => now = now.after(change) else return :too_late
      :cornered(dog) => return :cornered(dog)
      :won => return :won
    }
  }

  :standing(now)
}

fn at_butchers() -> List<Action> { [Action.go(:street)] + waits(18) + [Action.go(:butchers)] }

test "Pickle lets him by for a biscuit, and only takes one" {
  expect end_of([:go(:street), :go(:green)]) == :cornered(:pickle)
  expect end_of([:go(:street), :feed(:pickle), :go(:green)]) is :standing(now)
    and now.place == :green
    and now.biscuits == 2
  expect end_of([:go(:street), :feed(:pickle), :feed(:pickle)]) == :refused(:feed(:pickle))
}

test "Major is away for just five minutes, from twenty past eight" {
  minute = each(2..40)
  end = end_of([Action.go(:street)] + waits(minute - 2) + [Action.go(:butchers)])
  expect (end == :cornered(:major)) == (minute < 20 or minute >= 25)
}

test "Major is back by the time that the sausage is wrapped" {
  expect end_of(at_butchers() + [:pick_up(:sausage), :go(:street)]) == :cornered(:major)
}

test "Tiny needs the gate open, then a biscuit, then the gate shut" {
  expect end_of(at_butchers() + pen_tiny + [:go(:green)]) is :standing(_)
  left_out = each(1..4)
  var actions = pen_tiny
  actions.remove(left_out)
  expect end_of(at_butchers() + actions + [:go(:green)]) is :cornered(:tiny) | :refused(:shut(_))
}

test "a biscuit can't be given from an empty pocket" {
  feeds = List.filled(4, Action.feed(:tiny))
  expect end_of(at_butchers() + [:go(:alley)] + feeds[..3]) is :standing(now) and now.biscuits == 0
  expect end_of(at_butchers() + [:go(:alley)] + feeds) == :refused(:feed(:tiny))
}

test "Bishop wakes for a sausage" {
  expect end_of(at_butchers() + [:pick_up(:sausage)] + pen_tiny + [:go(:green)])
    == :cornered(:bishop)
}

const over_bridge: List<Action> = [:go(:bridge), :feed(:salt), :pat(:pepper), :go(:churchyard)]

// Ends on the green at 8:33, with the sausage, the lavender and the ball.
fn fully_equipped() -> List<Action> {
  to_green
    + [:open(:garden), :go(:garden), :deliver(:letter), :feed(:duchess), :pick_up(:ball)]
    + [:go(:green), :shut(:garden), :go(:street), :wait, :wait, :go(:butchers), :pick_up(:sausage)]
    + pen_tiny
    + [:go(:green)]
}

test "the morning can be won by the towpath" {
  expect end_of(
    fully_equipped()
      + waits(7)
      + [:go(:lane), :go(:farm), :open(:paddock), :go(:towpath), :throw_ball]
      + [:go(:churchyard), :go(:church), :deliver(:sausage)]
  ) == :won
}

test "the morning can be won among the sheep, but only by getting rid of Rocket" {
  rest: List<Action> = [:go(:lane), :go(:farm), :open(:paddock), :go(:lane), :go(:bridge)]
    + [:go(:churchyard), :go(:church), :deliver(:sausage)]
  expect end_of(fully_equipped() + [:throw_ball] + rest) == :won
  expect end_of(fully_equipped() + waits(7) + rest) == :too_late
  expect end_of(fully_equipped() + rest) == :cornered(:rocket)
}

test "the dachshunds can be appeased, unless there's a sausage" {
  expect end_of(to_green + [:go(:lane)] + over_bridge + [:go(:church)]) is :standing(_)
  expect end_of(fully_equipped() + waits(7) + [:go(:lane), :go(:bridge), :go(:churchyard)])
    == :cornered(:pepper)
}

test "a garden gate that's left open matters at the church" {
  expect end_of(to_green + [:open(:garden), :go(:lane)] + over_bridge + [:go(:church)])
    == :cornered(:duchess)
}

fn every_action() -> List<Action> { Set.of(rules.map(rule => rule.action)).keys() }

test "every rule decides something in a morning that can really happen" {
  set_time_limit(120s)
  var reached = Set.of([dawn()]), used = Set<Int>(), done = 0
  actions = Place.all.map(place => every_action().filter(action => {
    rules.any(rule => rule.place == place and rule.action == action)
  }))

  while done < reached.size {
    now = copy reached.key_at(done)
    done += 1
    for action in actions[Int(now.place)] {
      rule = rule_for(now, action) else continue
      used.add(rule.rank)
      if rule.outcome is :goes_on(change) and now.after(change) is some(next) { reached.add(next) }
    }
  }

  expect rules.filter(rule => not used.has(rule.rank)) == []
}

test "ten of the dogs have a rule for cornering him, and Vesper has nine o'clock" {
  expect Dog.all.size == 11
  expect Dog.all.filter(dog => not rules.any(rule => rule.outcome == :cornered(dog)))
    == [Dog.vesper]
}

// The planner counts feeding and throwing as giving something away, without looking in the bag.
test "feeding always costs a biscuit and throwing the ball, and nothing else costs either" {
  for rule in rules {
    :goes_on(change) = rule.outcome else continue
    expect change.costs_biscuit == (rule.action is :feed(_))
    expect change.clears.has(:has_ball) == (rule.action == :throw_ball)
  }
}

test "anywhere, a wait just passes a minute and a whistle gets him cornered" (now: Situation) {
  here = Situation { ..now, place: each(Place.all) }
  expect rule_for(here, :wait)?.outcome == :goes_on(Change { minutes: 1 })
  expect rule_for(here, :whistle)?.outcome == :cornered(:pickle)
}

test "a walk leads where it says, and nothing else moves him" {
  for rule in rules.filter(rule => rule.outcome is :goes_on(_)) {
    expect rule.destination() == if rule.action is :go(place) { some(place) } else { none }
  }
}

// Only a typed step ends the game, so no lesson may let a shortcut stumble on a win.
test "the only way to win is to hand over the sausage at the church" {
  handovers = rules.filter(rule => rule.outcome == :won or rule.action == :deliver(:sausage))
  expect handovers.map(rule => (rule.place, rule.action, rule.when, rule.outcome))
    == [(:church, :deliver(:sausage), [:so(:has_sausage)], :won)]
}

test "`Home` and `gate_at` name just the things and gates that the rules let him reach" {
  place = each(Place.all)
  actions = rules.filter(rule => rule.place == place).map(rule => rule.action)
  for thing in Thing.all {
    expect actions.has(:pick_up(thing))
      == Home.all.any(home => home.thing == thing and home.place == place)
  }

  for gate in Gate.all {
    is_here = gate_at(place) == gate
    expect actions.has(:open(gate)) == is_here and actions.has(:shut(gate)) == is_here
  }
}
