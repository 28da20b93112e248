test clock {
  480 => "8:00"
  485 => "8:05"
  540 => "9:00"
}

test "the morning begins at eight in the post office, with a letter and three biscuits" {
  expect dawn().minute == 480 and dawn().place == :office and dawn().biscuits == 3
  expect Fact.all.filter(fact => dawn().is_so(fact)) == [Fact.has_letter]
}

test "a change touches only what it names" {
  change = Change { minutes: 3, sets: [:has_ball], clears: [:has_letter], costs_biscuit: true }
  next = dawn().after(change) else panic("it's long before nine")
  expect next.minute == 483 and next.place == :office and next.biscuits == 2
  expect Fact.all.filter(fact => next.is_so(fact)) == [Fact.has_ball]
}

test "a step may end at nine, but no later" {
  late = Situation { ..dawn(), minute: 538 }
  expect late.after(Change { minutes: 2, to: :church })?.place == :church
  expect late.after(Change { minutes: 3, to: :church }) is none
}

test "both ends of a span of time are in it" {
  span: List<Condition> = [:from(500), :by(502)]
  minute = each(498..505)
  expect Situation { ..dawn(), minute }.triggers(span) == [500, 501, 502].has(minute)
}

fn on_green_meets(condition: Condition, biscuits: Biscuits) -> Bool {
  Situation { ..dawn(), place: :green, biscuits }.meets(condition)
}

// The claims take `meets` as the meaning of a condition, so only tests check it.
test on_green_meets {
  :at(:green), 3          => true
  :at(:office), 3         => false
  :so(:has_letter), 3     => true
  :so(:has_ball), 3       => false
  :not_so(:has_letter), 3 => false
  :not_so(:has_ball), 3   => true
  :biscuits(2), 1         => false
  :biscuits(2), 2         => true
  :biscuits(2), 3         => true
  :no_biscuits, 0         => true
  :no_biscuits, 1         => false
}

test describe {
  [:at(:green), :by(540), :biscuits(2)]  => "on the green by 9:00 with 2 biscuits"
  [:from(500), :by(504), :so(:has_ball)] => "from 8:20 to 8:24 with the ball"
  [:so(:has_ball), :biscuits(1)]         => "with the ball and 1 biscuit"
  [:from(500), :by(500)]                 => "at 8:20"
}
