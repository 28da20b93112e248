import ./situation { Change, dawn }

const stroll = Rule {
  rank: 5,
  place: :office,
  action: :go(:street),
  outcome: :goes_on(Change { minutes: 2, to: :street }),
}

const ambush = Rule { ..stroll, rank: 2, when: [:so(:has_sausage)], outcome: :cornered(:bishop) }

fn with_sausage() -> Situation {
  dawn().after(Change { sets: [:has_sausage] }) else panic("it's long before nine")
}

fn Memory.dares(self, now: Situation) -> Bool { @foresee(now, :go(:street)) is not none }

test "he foresees nothing that he hasn't done, or has only done elsewhere" {
  var memory = Memory.new()
  expect not memory.dares(dawn())
  _ = memory.learn(stroll, [])
  expect memory.foresee(dawn(), :wait) is none
  expect not memory.dares(Situation { ..dawn(), place: :green })
}

test "a step carries over to another time and another bag, until he sees that they matter" {
  var memory = Memory.new()
  _ = memory.learn(stroll, [])
  expect memory.foresee(with_sausage(), :go(:street))?.next
    == Situation { ..with_sausage(), minute: 483, place: :street }

  _ = memory.learn(ambush, [])
  expect memory.dares(dawn()) and not memory.dares(with_sausage())
}

test "the exception wins even if he learned it first" {
  var memory = Memory.new()
  _ = memory.learn(ambush, [])
  expect not memory.dares(dawn())
  _ = memory.learn(stroll, [])
  expect memory.dares(dawn()) and not memory.dares(with_sausage())
}

test "a step doesn't carry over to a dog that he hasn't done it in front of" {
  var memory = Memory.new()
  _ = memory.learn(stroll, [])
  rocket = Sight { place: :office, dog: :rocket, when: [:from(481)], text: "Rocket." }
  expect memory.notice(:office, [rocket]) == [rocket]
  expect memory.notice(:office, [rocket]) == []
  expect memory.dares(dawn()) and not memory.dares(with_sausage())

  _ = memory.learn(stroll, [:rocket])
  expect memory.dares(with_sausage())
}

test "doing a step again without a dog there doesn't make him forget that dog" {
  var memory = Memory.new()
  _ = memory.learn(stroll, [:rocket])
  _ = memory.learn(stroll, [])
  expect memory.learn(stroll, [:fly, :rocket]).witnesses == [Dog.rocket, :fly]
}

test "he foresees nothing past nine" {
  var memory = Memory.new()
  _ = memory.learn(stroll, [])
  expect memory.dares(Situation { ..dawn(), minute: 538 })
  expect not memory.dares(Situation { ..dawn(), minute: 539 })
}

test "a lesson keeps the morning that taught it, and counts each time" {
  var memory = Memory.new()
  memory.wake_again(:pickle)
  _ = memory.learn(stroll, [])
  memory.wake_again(:pickle)
  expect memory.learn(stroll, []) is Lesson { first_morning: 2, times: 2, .. }
  expect memory.lessons.size == 1 and memory.morning == 3 and memory.cornered_by == [Dog.pickle]
}
