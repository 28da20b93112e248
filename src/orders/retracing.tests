// "Retrace": where it takes him, when he won't set off, and how a halt is told.
import random
import /src/narration
import /src/playing { random_action, random_goal, type_into }
import /src/session { Session }
import /src/situation { describe }
import /src/trail
import ./walks { to_green }

const to_tiny = "{to_green}; alley"

// Major corners him on the way out.
const to_major = "street; wait 18; butchers; take sausage; street"

// After this, nothing that the clock brings to the High Street or the green can surprise him.
const seen_all = "street; wait 23; feed pickle; green; wait 11; whistle"

const not_from_here = "'Not from here. Try \"whistle\", and then \"retrace\".'"

test "\"retrace\" takes him back to just before the dog, by the very same steps" {
  var session = Session.new()
  type_into(edit session, "street; pat major; feed pickle; wait 4; green; open gate")
  stood = session.game.now
  reply = type_into(edit session, "alley; street; whistle; Retrace.")
  expect reply.contains("So here I am, on the green. I used to like dogs.' THE GREEN")
  expect session.game.now == stood
  expect type_into(edit session, "steps")
    .contains("High Street pat Major give Pickle a biscuit wait 4 go to the green open the garden")
  expect type_into(edit session, "help").contains("retrace")
}

test "\"retrace\" never changes what \"again\" asks for" {
  var session = Session.new()
  expect type_into(edit session, "{to_tiny}; retrace; again").starts_with("He hasn't been asked")
  expect type_into(edit session, "whistle; get to the street; whistle; retrace; whistle; again")
    .contains("So here I am, in the High Street.")
}

test "with no morning to retrace, nothing changes" {
  var session = Session.new()
  type_into(edit session, each("look", "street", "street; whistle"))
  before = copy session
  expect type_into(edit session, "retrace")
    == "There's no morning to retrace yet. {narration.status(before.game)}"
  expect session == before
}

// Where every step could be done, one of them isn't a step that a shortcut may use.
table OutOfStep | can_be_done: Bool | commands: Text {
  wrong_place   | false             | "{to_tiny}; street"
  fed_already   | false             | "{to_tiny}; street; feed pickle; office"
  major_gone    | false             | "street; wait 10; pat major; green; street; wait 20; whistle; wait 10"
  gone_unseen   | false             | "street; wait 10; pat major; green; wait 10"
  untried_walk  | true              | "street; pat major; green; {to_green}"
  untried_time  | true              | "{seen_all}; {to_major}; wait 5"
  untried_dog   | true              | "{seen_all}; {to_green}; lane; farm; towpath; wait 22"
  known_corner  | true              | "{seen_all}; street; butchers; {to_major}; wait 5"
  past_nine     | true              | "wait 70; wait"
}

test "he doesn't set off if a step couldn't be done or isn't safely known, and nothing changes" {
  attempt = each(OutOfStep.all)
  var session = Session.new()
  type_into(edit session, attempt.commands)
  expect trail.can_be_done(session.game.now, session.game.to_retrace) == attempt.can_be_done
  before = copy session
  expect type_into(edit session, "retrace") == "{not_from_here} {narration.status(before.game)}"
  expect session == before
}

test "a late start works if he foresees it all" {
  var session = Session.new()
  expect type_into(edit session, "{to_major}; wait 4; retrace")
    .contains("So here I am, at the butcher's.")
  expect session.game.now.minute == 8 * 60 + 30 and session.game.now.is_so(:has_sausage)
}

test "a surprise halts \"retrace\", even on the way to a step that he couldn't foresee" {
  var session = Session.new()
  reply = type_into(edit session, "{to_major}; wait 10; retrace")
  expect reply.contains("stood about until 8:25. Same as ever. Only... hang on.' Major")
  expect reply.contains("(That was new, so he has stopped retracing.)")
  expect type_into(edit session, "steps")
    .contains("typing: go to the High Street wait 13 [Morning 2, 8:25")

  // It won't surprise him twice, so the next time he'd get as far as the butcher's door.
  expect type_into(edit session, "whistle; wait 10; retrace").starts_with(not_from_here)
}

test "a reply only advises \"again\" if that would ask for the same thing" (seed: u32) {
  set_time_limit(120s)
  var rng = random.new(seed), session = Session.new()
  type_into(edit session, each(to_tiny, to_major, "street; wait 15; green"))
  for _ in 0..8 {
    for _ in 0..rng.below(4) {
      type_into(edit session, random_action(session.game, edit rng).command())
    }

    minutes = rng.below(12)
    if minutes > 0 { type_into(edit session, "wait {minutes}") }
    goal = if rng.below(2) == 0 { some(random_goal(edit rng)) } else { none }
    was = copy session.game.memory
    reply =
      type_into(edit session, if goal is some(parts) { "get {describe(parts)}" } else { "retrace" })
    if reply.contains("\"again\"") { expect goal is not none and session.last_goal == goal }

    // Either way, he's told of a halt just when there has been a surprise.
    now = session.game.memory
    note = if goal is none {
      "(That was new, so he has stopped retracing.) [Morning"
    } else {
      "(That was new, so the shortcut has stopped. \"again\" asks for it afresh.) [Morning"
    }

    expect reply.contains(note)
      == (now.lessons.size + now.sights.size > was.lessons.size + was.sights.size)
    if rng.below(2) == 0 { type_into(edit session, "whistle") }
  }
}
