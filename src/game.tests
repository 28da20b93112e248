import random
import ./diary { Diary }
import ./playing { game_after, play, random_action, to_green, waits }
import ./situation { eight }

test "being cornered puts back everything but his memory" {
  var game = game_after(to_green + [:open(:garden), :go(:garden), :deliver(:letter)])
  expect game.now.biscuits == 2 and game.now.is_so(:has_lavender)
  expect game.act(:pick_up(:ball))?.end == :cornered(:duchess)
  expect game.now == Game.new().now
  expect game.memory.morning == 2 and game.memory.lessons.size == 7
  expect game.memory.places == [:office, :street, :green, :garden]
}

test "an action that can't be done changes nothing" {
  var game = Game.new()
  expect game.act(each(Action.go(:church), :feed(:pickle), :throw_ball)) is none
  expect game == Game.new()
}

test "he may stand there at nine, but after that Vesper corners him" {
  var game = game_after(waits(60))
  expect game.now.minute == 540 and game.memory.morning == 1
  expect game.act(each(Action.wait, :go(:street)))?.end == :cornered(:vesper)
  expect game.now == dawn() and game.memory.morning == 2
}

test "he keeps the steps of the morning that got him cornered, all but the last" {
  steps = [Action.wait, :go(:street), :pat(:major), :go(:office), :go(:street)]
  var game = game_after(steps)
  expect game.act(:throw_ball) is none
  expect game.today == steps and game.to_retrace == []
  play(edit game, [:go(:green)])
  expect game.today == [] and game.to_retrace == steps

  // A morning that he gives up is passed over, but not one that runs out.
  play(edit game, to_green + [:whistle])
  expect game.today == [] and game.to_retrace == steps
  play(edit game, waits(61))
  expect game.to_retrace == waits(60)
}

test "no first step but a whistle corners him, so there's always something to retrace" {
  rule = each(village.rules)
  expect rule.action == :whistle or Game.new().act(rule.action)?.end is not some(:cornered(_))
}

test "a sight is new only once" {
  var game = Game.new()
  expect game.act(:go(:street))?.new_sights.size == 2
  play(edit game, [:whistle])
  expect game.act(:go(:street))?.new_sights.size == 0
}

test "a step's witnesses are the dogs that saw it begin, and not those that see it end" {
  var game = game_after(to_green[..2])
  expect game.act(:go(:green))?.lesson.witnesses == [Dog.pickle, :major]
}

test "a morning goes the same for a veteran as for a novice" (seed: u32) {
  var rng = random.new(seed), veteran = Game.new(), novice = Game.new()
  for _ in 0..300 {
    action = random_action(veteran, edit rng)
    turn = veteran.act(action) else panic("it was chosen as possible")
    first_time = novice.act(action) else panic("the novice couldn't {action.command()}")
    expect turn.end == first_time.end and turn.lesson.rule == first_time.lesson.rule
    if turn.end is :cornered(_) { novice = Game.new() }
    expect veteran.now == novice.now
  }
}

test "he foresees just what a diary of his mornings would" (seed: u32) {
  var rng = random.new(seed), diary = Diary.new()
  for _ in 0..30 {
    diary.wander(10, edit rng)

    // At another time of the morning, other dogs are about and other lessons fit.
    for now in [diary.game.now, Situation { ..diary.game.now, minute: eight + rng.below(61) }] {
      for action in village.rules.filter(rule => rule.place == now.place).map(rule => rule.action) {
        expect diary.game.memory.foresee(now, action)?.next == diary.expects(now, action)
      }
    }
  }
}
