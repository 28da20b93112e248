import ./playing { game_after, to_green }

fn on_green(action: Action) -> Text {
  var game = game_after(to_green)
  expect game.act(action) is none
  reason(game.now, action)
}

test on_green {
  :go(:green)        => "He is there already."
  :go(:garden)       => "The garden gate is shut."
  :shut(:garden)     => "The garden gate is shut already."
  :open(:paddock)    => "The paddock gate isn't here."
  :pick_up(:letter)  => "He has the letter already."
  :pick_up(:ball)    => "The ball isn't here."
  :deliver(:sausage) => "He hasn't got the sausage."
  :throw_ball        => "He hasn't got a ball."
  :pat(:bishop)      => "There is a proverb about this."
}

test "a faraway place gets a list of the near ones" {
  expect on_green(:go(:church)).contains("the High Street, the alley, the garden or Mill Lane")
}

test "whatever is refused has a reason" (now: Situation, action: Action) {
  expect village.rule_for(now, action) is not none or not reason(now, action).is_empty()
}

test "only the garden gate stops him from trying a way" (now: Situation) {
  for to in village.exits(now.place) {
    is_barred = (to == :garden or now.place == :garden) and not now.is_so(:garden_gate_open)
    expect (village.rule_for(now, :go(to)) is none) == is_barred
  }
}
