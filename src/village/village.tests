import /src/names { Dog }
import /src/situation { dawn }

type End = standing(Situation) | cornered(Dog) | won | refused(Action) | too_late

// Does these things from dawn, until one of them ends the morning.
fn end_of(actions: [Action]) -> End {
  var now = dawn()
  for action in actions {
    rule = rule_for(now, action) else return :refused(action)
    match rule.outcome {
      :goes_on(change) => now = now.after(change) else return :too_late
      :cornered(dog) => return :cornered(dog)
      :won => return :won
    }
  }

  :standing(now)
}

fn waits(count: Int) -> List<Action> { List.filled(count, Action.wait) }

fn at_butchers() -> List<Action> { [Action.go(:street)] + waits(18) + [Action.go(:butchers)] }

const pen_tiny: List<Action> = [:go(:alley), :open(:yard), :feed(:tiny), :shut(:yard)]

test "Pickle lets him by for a biscuit, and only takes one" {
  expect end_of([:go(:street), :go(:green)]) == :cornered(:pickle)
  expect end_of([:go(:street), :feed(:pickle), :go(:green)]) is :standing(now)
    and now.place == :green
    and now.biscuits == 2
  expect end_of([:go(:street), :feed(:pickle), :feed(:pickle)]) == :refused(:feed(:pickle))
}

test "Major is away for just five minutes, from twenty past eight" {
  minute = each(2..40)
  end = end_of([Action.go(:street)] + waits(minute - 2) + [Action.go(:butchers)])
  expect (end == :cornered(:major)) == (minute < 20 or minute >= 25)
}

test "Major is back by the time that the sausage is wrapped" {
  expect end_of(at_butchers() + [:pick_up(:sausage), :go(:street)]) == :cornered(:major)
}

test "Tiny needs the gate open, then a biscuit, then the gate shut" {
  expect end_of(at_butchers() + pen_tiny + [:go(:green)]) is :standing(_)
  left_out = each(1..4)
  var actions = pen_tiny
  actions.remove(left_out)
  expect end_of(at_butchers() + actions + [:go(:green)]) is :cornered(:tiny) | :refused(:shut(_))
}

test "a biscuit can't be given from an empty pocket" {
  feeds = List.filled(4, Action.feed(:tiny))
  expect end_of(at_butchers() + [:go(:alley)] + feeds[..3]) is :standing(now) and now.biscuits == 0
  expect end_of(at_butchers() + [:go(:alley)] + feeds) == :refused(:feed(:tiny))
}

test "Bishop wakes for a sausage" {
  expect end_of(at_butchers() + [:pick_up(:sausage)] + pen_tiny + [:go(:green)])
    == :cornered(:bishop)
}
