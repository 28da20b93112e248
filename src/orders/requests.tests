// Requests that he can set off on: how they are told, where they halt, and what "steps" lists.
import random
import /src/playing { obey_line, random_action, random_goal, type_into }
import /src/session { Session }
import /src/situation { dawn, describe }
import ./walks { to_church, to_green }

test "a shortcut is summed up, and names the mornings that it's made of" {
  var session = Session.new()
  type_into(edit session, "{to_green}; whistle; {to_green}; {to_church}; whistle")
  expect type_into(edit session, "get to the church by nine").contains(
    """
      and splices mornings 1 and 2. 'I trudged to the High Street, paid Pickle his toll (that's 3
      times now), and plodded to the bridge by way of the green and Mill Lane. Then I fed Salt,
      patted Pepper, and tramped to the church by way of the churchyard. So here I am, at the church
      by 9:00.
      """.replace("\n", " ")
  )
  expect session.game.now.place == :church
}

test "a step that he repeats takes one clause" {
  var session = Session.new()
  expect type_into(edit session, "street; pat major; whistle; get to the street at 8:15").contains(
    "'I trudged to the High Street, and read Major's disc 13 times running (that's 14 times now). So"
  )
  expect type_into(edit session, "get to the street at 8:17")
    .contains("'I read Major's disc twice running (that's 16 times now). So here I am")
  expect obey_line(edit session, "steps").filter(line => line.starts_with("  "))
    == ["  pat Major", "  pat Major"]
}

test "walking up and down names each place once" {
  var session = Session.new()
  expect type_into(edit session, "street; office; whistle; get to the post office at 8:12")
    .contains("'I trudged to the post office by way of the High Street and the post office. So")
}

test "he repeats what he's to be without with an \"or\"" {
  var session = Session.new()
  expect type_into(
    edit session,
    "street; whistle; get to the street without the ball or the sausage",
  ).contains("So here I am, in the High Street without the ball or the sausage. I used to")
}

test "a new sight stops a shortcut, and \"again\" carries on" {
  var session = Session.new()
  type_into(edit session, "{to_green}; wait; whistle")
  reply = type_into(edit session, "get to the green at 8:28")
  expect reply.contains("stood about until 8:28. Same as ever. Only... hang on.' Rocket")
  expect reply.contains("the shortcut has stopped")
  expect type_into(edit session, "again").contains("This is it.")
}

test "a step that goes wrong is told in full" {
  var session = Session.new()
  type_into(edit session, "street; wait 18; butchers; take sausage; whistle; get to the butcher's")
  type_into(edit session, "alley; open gate; feed tiny; shut gate; green; whistle")
  reply = type_into(edit session, "get to the green with the sausage")
  expect reply.contains("All I did next was go to the green, same as ever, and...' Bishop")
  expect reply.contains("Cornered by Bishop") and session.game.now == dawn()
}

test "typing what \"steps\" prints gives the same game" {
  var session = Session.new()
  type_into(edit session, "street; wait until 8:20; butchers; take sausage; whistle")
  var by_hand = copy session
  type_into(edit session, "get the sausage")
  steps = obey_line(edit session, "steps").filter(line => line.starts_with("  "))
  expect steps
    == ["  go to the High Street", "  wait 18", "  go to the butcher's", "  take the sausage"]
  type_into(edit by_hand, steps.join(";"))
  expect by_hand.game == session.game
}

test "\"steps\" only rolls waits into one line, and not any other step that's repeated" {
  var session = Session.new()
  type_into(edit session, "street; pat major; whistle; get to the street at 8:04")
  expect obey_line(edit session, "steps").filter(line => line.starts_with("  "))
    == ["  go to the High Street", "  pat Major", "  pat Major"]
}

test "any request can be retyped from \"steps\", and its reply says how it ended" (seed: u32) {
  set_time_limit(120s)
  var rng = random.new(seed), session = Session.new()
  for _ in 0..8 {
    for _ in 0..rng.below(16) {
      type_into(edit session, random_action(session.game, edit rng).command())
    }

    goal = random_goal(edit rng)
    var by_hand = copy session
    lines = obey_line(edit session, "get {describe(goal)}")
    expect lines.all(line => line.char_count() <= 78)
    if session.game == by_hand.game { continue }

    (was, now) = (by_hand.game.memory, session.game.memory)
    has_learned = now.lessons.size + now.sights.size > was.lessons.size + was.sights.size
    reply = lines.join(" ")
    expect reply.contains("the shortcut has stopped") == has_learned
    expect reply.contains("So here I am, {describe(goal)}.") == not has_learned

    for line in obey_line(edit session, "steps") {
      if line.starts_with("  ") { _ = obey_line(edit by_hand, line) }
    }

    expect by_hand.game == session.game
  }
}
