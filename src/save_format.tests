import codec
import random
import ./names { Fact }
import ./playing { random_action, random_goal, type_into }
import ./situation { clock, describe, eight }

fn sample() -> Session {
  var session = Session.new()
  type_into(
    edit session,
    "street; feed pickle; green; alley; get to the green with 2 biscuits; open gate",
  )
  session
}

fn file_of(session: Session) -> List<u8> { encode(session) else panic("it can't be saved") }

// As someone might who knew the format.
fn forged(saved: Saved) -> List<u8> { sealed(bytes.encode(saved)) }

test "after any line, a game reads back as it was" (seed: u32) {
  set_time_limit(120s)
  var rng = random.new(seed), session = Session.new()
  for _ in 0..60 {
    expect decode(file_of(session)) == session
    if rng.below(12) == 0 {
      type_into(edit session, "get {describe(random_goal(edit rng))}")
    } else {
      type_into(edit session, random_action(session.game, edit rng).command())
    }
  }
}

test "every rule and every sight has a key of its own" {
  expect is_distinct(village.rules.map(rule => rule_key(rule)))
  expect is_distinct(scenery.sights.map(sight => sight_key(sight)))
}

test "a request with the earliest or the latest time that can be typed reads back" {
  var session = Session.new()
  type_into(edit session, each("get before 59 to one", "get after 23:59", "get after 59 past 2300"))
  expect decode(file_of(session)) == session
}

test "a file that's cut short, added to or changed in any byte is refused" {
  file = file_of(sample())
  expect decode(file + [0]) is none and decode("Dear Miss Pym,\n") is none
  for at in 0..file.size {
    expect decode(file[..at]) is none
    for bits in [u8(1), 0x80, 0xff] {
      var changed = copy file
      changed[at] ^= bits
      expect decode(changed) is none
    }
  }
}

// He knows all that there is to know, and has been asked for all that there is to ask.
fn fullest() -> Saved {
  most = 1 << 62
  var goal = Fact.all.flat_map(fact => [Condition.so(fact), :not_so(fact)])
  for minute in 0..=24 * 60 { goal.extend([:from(minute), :by(minute)]) }
  Saved {
    ..saved_from(Session.new()),
    morning: most,
    lessons: village.rules.map(rule => {
      SavedLesson { rule: rule_key(rule), first_morning: most, times: most, witnesses: Dog.all }
    }),
    sights: scenery.sights.map(sight => sight_key(sight)),
    places: Place.all,
    cornered_by: Dog.all,
    last_goal: goal,
    last_steps: List.filled(60, Action.feed(:tiny)),
    shortcuts_taken: most,
    today: List.filled(60, Action.feed(:tiny)),
    to_retrace: List.filled(60, Action.feed(:tiny)),
  }
}

test "the fullest game is well within the size limit" {
  file = forged(fullest())
  expect file.size < max_bytes / 2 and decode(file) is not none
}

test "a game that would be refused isn't written" {
  var session = decode(forged(fullest())) else panic("it's in range")
  type_into(edit session, "whistle")
  expect encode(session) is none
}

test "a forged file is refused if no game could have been so" {
  var saved = saved_from(sample())
  expect decode(forged(saved)) == sample()
  match each(0..14) {
    0 => saved.morning = Int.max_value()
    1 => saved.shortcuts_taken = Int.max_value()
    2 => saved.shortcuts_taken = -1
    3 => saved.lessons[0].times = Int.max_value()
    4 => saved.lessons[0].rule.action = :go(:church)
    5 => saved.lessons.push(copy saved.lessons[0])
    6 => saved.lessons[0].witnesses = [:tiny, :tiny]
    7 => saved.sights[0].dog = :vesper
    8 => saved.sights = []
    9 => saved.places = [:office]
    10 => saved.cornered_by = [:tiny, :tiny]
    11 => saved.last_goal = [:so(:has_ball), :so(:has_ball)]
    12 => saved.last_goal = [:by(Int.min_value())]
    else => saved.last_goal = [:biscuits(-1)]
  }

  expect decode(forged(saved)) is none
}

// The program wrote these before it kept any morning's steps. Pickle has cornered him once.
const old_file_at_dawn = """
  456c6576656e20446f67732c204f6e65204d6f726e696e670a8ace0a2c2fdf53d068cd6e8b7c46b299b410fdacfe6062
  c0bf10c05b72a204cb60ddb3fdbc61eb0101839bea2afa6efac16b35c05b72c0bf1060600101839bea2afa6efac16b35
  c0a1edc05b726062c0b1ddc0dc810000a203615b2afa6efac0b1ddc05b7261c16186c0990dc0dc81c05b7261c1bf9819
  f301848e37ac8c44e32afa19e001500100000000000000000000000000000003c0bf10e00261c0b1ddf248d55f
  """

const old_file_in_street = """
  456c6576656e20446f67732c204f6e65204d6f726e696e670a8ace0a2c2fdf53d068cd6e8b7c46b299b410fdacfe61c1
  6b35c05b7262c0bf10c05b72a204cb60ddb3fdbc61eb0102839bea2afa6efac16b35c05b72c0bf1060600101839bea2a
  fa6efac16b35c0a1edc05b726062c0b1ddc0dc810100a203615b2afa6efac0b1ddc05b7261c16186c0990dc0dc81c05b
  7261c1bf9819f301848e37ac8c44e32afa19e201500100000000000000000000000000000003c05b7261c1ad42c05b72
  0261c0b1ddf200c26a
  """

test "an older file opens, and only a morning that's recorded from its start can be retraced" {
  is_at_dawn = each(true, false)
  hex = if is_at_dawn { old_file_at_dawn } else { old_file_in_street }
  file = codec.from_hex(hex.replace("\n", "")) else panic("it isn't hex")
  var session = decode(file) else panic("it doesn't open")
  expect session.game.memory.cornered_by == [:pickle] and session.game.to_retrace == []
  type_into(edit session, if is_at_dawn { "wait; street" } else { "wait" })
  expect decode(file_of(session)) == session
  type_into(edit session, "green")
  expect session.game.to_retrace == if is_at_dawn { [Action.wait, :go(:street)] } else { [] }
  type_into(edit session, "street; green")
  expect session.game.to_retrace == [:go(:street)]
}

test "forged steps that he can't have taken are dropped" {
  steps: List<Action> = each(
    [:go(:church)],
    [:whistle],
    [:wait],
    [:go(:street), :go(:green)],
    List.filled(10_000, Action.go(:street)),
  )
  saved = Saved { ..saved_from(sample()), today: steps, to_retrace: steps }
  session = decode(forged(saved)) else panic("it's in range")
  expect session.game.today is none and session.game.to_retrace == []
}

test "at dawn, he has taken no steps yet, whatever a forged file says" {
  saved = Saved { ..saved_from(Session.new()), today: [:go(:church)] }
  expect decode(forged(saved)) == Session.new()
}

test "a forged game that does open can be played" (seed: u32, now: Situation, steps: List<Action>) {
  set_time_limit(120s)
  var rng = random.new(seed), saved = Saved { ..fullest(), now, last_steps: steps, last_goal: [] }
  saved.lessons.retain(_ => rng.below(3) > 0)
  saved.sights.retain(key => key.place == now.place or rng.below(2) > 0)
  saved.morning = rng.below(3)
  for edit lesson in saved.lessons {
    lesson.times = rng.below(3)
    lesson.witnesses.retain(_ => rng.below(8) > 0)
  }

  saved.to_retrace =
    [Action.wait, :go(:street), :feed(:pickle), :go(:green)].first_items(rng.below(5))
  var session = decode(forged(saved)) else panic("it's in range")
  type_into(
    edit session,
    "retrace; again; steps; notes; dogs; map; bag; look; get {describe(random_goal(edit rng))}",
  )
  type_into(
    edit session,
    "get to {clock(eight + rng.below(61))}; wait 5; whistle; get to the street",
  )
  type_into(edit session, "whistle; retrace; wait 70; retrace")
}
