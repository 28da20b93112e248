// Orders as a player types them, and their replies.
import random
import ./command { Question }
import ./diary { random_goal }
import ./memory { Memory }
import ./names { Fact, Place }
import ./orders/walks { to_church, to_green, to_porch }
import ./playing { obey_line, random_action, type_into }
import ./words { Puzzled }

test "a shortcut is summed up, and names the mornings that it's made of" {
  var session = Session.new()
  type_into(edit session, "{to_green}; whistle; {to_green}; {to_church}; whistle")
  expect type_into(edit session, "get to the church by nine").contains(
    """
      and splices mornings 1 and 2. 'I trudged to the High Street, paid Pickle his toll (that's 3
      times now), and plodded to the bridge by way of the green and Mill Lane. Then I fed Salt,
      patted Pepper, and tramped to the church by way of the churchyard. So here I am, at the church
      by 9:00.
      """.replace("\n", " ")
  )
  expect session.game.now.place == :church
}

test "typing what \"steps\" prints gives the same game" {
  var session = Session.new()
  type_into(edit session, "street; wait until 8:20; butchers; take sausage; whistle")
  var by_hand = copy session
  type_into(edit session, "get the sausage")
  steps = obey_line(edit session, "steps").filter(line => line.starts_with("  "))
  expect steps
    == ["  go to the High Street", "  wait 18", "  go to the butcher's", "  take the sausage"]
  type_into(edit by_hand, steps.join(";"))
  expect by_hand.game == session.game
}

test "\"steps\" only rolls waits into one line, and not any other step that's repeated" {
  var session = Session.new()
  type_into(edit session, "street; pat major; whistle; get to the street at 8:04")
  expect obey_line(edit session, "steps").filter(line => line.starts_with("  "))
    == ["  go to the High Street", "  pat Major", "  pat Major"]
}

test "any request can be retyped from \"steps\", and its reply says how it ended" (seed: u32) {
  set_time_limit(120s)
  var rng = random.new(seed), session = Session.new()
  for _ in 0..8 {
    for _ in 0..rng.below(16) {
      type_into(edit session, random_action(session.game, edit rng).command())
    }

    goal = random_goal(edit rng)
    var by_hand = copy session
    lines = obey_line(edit session, "get {describe(goal)}")
    expect lines.all(line => line.char_count() <= 78)
    if session.game == by_hand.game { continue }

    (was, now) = (by_hand.game.memory, session.game.memory)
    has_learned = now.lessons.size + now.sights.size > was.lessons.size + was.sights.size
    reply = lines.join(" ")
    expect reply.contains("the shortcut has stopped") == has_learned
    expect reply.contains("So here I am, {describe(goal)}.") == not has_learned

    for line in obey_line(edit session, "steps") {
      if line.starts_with("  ") { _ = obey_line(edit by_hand, line) }
    }

    expect by_hand.game == session.game
  }
}

test "a new sight stops a shortcut, and \"again\" carries on" {
  var session = Session.new()
  type_into(edit session, "{to_green}; wait; whistle")
  reply = type_into(edit session, "get to the green at 8:28")
  expect reply.contains("stood about until 8:28. Same as ever. Only... hang on.' Rocket")
  expect reply.contains("the shortcut has stopped")
  expect type_into(edit session, "again").contains("This is it.")
}

test "a step that goes wrong is told in full" {
  var session = Session.new()
  type_into(edit session, "street; wait 18; butchers; take sausage; whistle; get to the butcher's")
  type_into(edit session, "alley; open gate; feed tiny; shut gate; green; whistle")
  reply = type_into(edit session, "get to the green with the sausage")
  expect reply.contains("All I did next was go to the green, same as ever, and...' Bishop")
  expect reply.contains("Cornered by Bishop") and session.game.now == dawn()
}

test "a long wait ends when the morning does" {
  var session = Session.new()
  expect type_into(edit session, "wait 9223372036854775807").contains("Cornered by Vesper")
  expect session.game.now == dawn() and session.game.memory.morning == 2
}

table Impossible | request: Str                          | excuse: Str {
  never_been     | "get to the farm with the ball"       | "to end up in the farmyard, or with the ball."
  too_late       | "get to the church by 8:20"           | "From a fresh morning I could do it by 8:19."
  too_soon       | "get to the church by 8:10"           | "at 8:25, but I don't know how to do it by 8:10."
  no_time        | "get to 7:30"                         | "I don't know how to be anywhere at 7:30."
  not_both       | "get to the church with two biscuits" | "nothing that's worked so far adds up to both."
  not_all        | "get to the church, Salt unfed, Pickle fed, 3 biscuits" | "I can do any one of those."
  spent          | "get three biscuits at 8:01"          | "could be with 3 biscuits at 8:00, but I don't know how"
}

test "a request that he can't meet is explained, and costs nothing" {
  impossible = each(Impossible.all)
  var session = Session.new()
  type_into(edit session, "{to_green}; {to_church}; whistle; street; feed pickle; wait 6")
  before = copy session.game
  expect type_into(edit session, impossible.request).contains(impossible.excuse)
  expect session.game == before
}

test "he points out a walk that he has only made the other way, but won't take it unasked" {
  var session = Session.new()
  type_into(edit session, "{to_green}; open gate; garden; post letter; green; whistle")
  type_into(edit session, "street; wait until 8:20; butchers; take sausage; whistle")
  expect type_into(edit session, "get the sausage and the lavender")
    .contains("I've never tried \"go to the High Street\" on the green.")
  expect session.game.now == dawn()

  type_into(edit session, "get to the green with the lavender; street")
  type_into(edit session, "get the sausage and the lavender")
  expect session.game.now.is_so(:has_sausage) and session.game.now.is_so(:has_lavender)
}

test "a wait tells what changes meanwhile" {
  var session = Session.new()
  reply = type_into(edit session, "{to_green}; wait until 8:45")
  expect reply.contains("8:28. Rocket") and reply.contains("8:40. The greyhound has been led home")
}

test "a walk that runs past nine is finished before Vesper comes, and so can be reused" {
  var session = Session.new()
  expect type_into(edit session, "wait until 8:59; street")
    .starts_with("He gets as far as the High Street. But nine")
  expect session.game.now == dawn() and session.game.memory.places.has(:street)
  expect type_into(edit session, "get to the street").contains("hang on.' Pickle")
}

test "handing over the sausage takes no time, so it wins even on the stroke of nine" {
  var session = Session.new()
  type_into(edit session, "{to_porch}; wait until nine")
  expect not session.is_won and session.game.now.minute == 540
  reply = type_into(edit session, "deliver the sausage")
  expect reply.contains("Delivered, on morning 1") and reply.ends_with("there's always Wednesday.")
  expect session.is_won
}

table heading(question: Question) -> Str {
  :look  => "THE CHURCH"
  :bag   => "He has the sausage, the lavender and 0 biscuits."
  :notes => "What he has learned."
  :dogs  => "  Pickle the terrier"
  :map   => "Where he has been"
  :steps => "His last shortcut"
  :help  => "Things to do"
}

test "each question gets its own answer, which fits the screen" {
  question = each(Question.all)
  var session = Session.new()
  type_into(edit session, "{to_porch}; whistle; get to the church with the sausage; again; again")
  lines = obey_line(edit session, question.name)
  expect lines[0].starts_with(heading(question))
  expect lines.all(line => line.char_count() <= 78)
}

test "\"the dog\" is the one that's there now" {
  var session = Session.new()
  expect type_into(edit session, "street; feed the dog") fails Puzzled {
    message: "Say which: Pickle or Major.",
  }

  expect type_into(edit session, "wait until 8:20; feed the dog").starts_with("Pickle inspects")
}

test "he doesn't deny the walk that he made a moment ago" {
  var session = Session.new()
  type_into(edit session, "{to_green}; street; whistle")
  reply = type_into(edit session, "get to the green with three biscuits")
  expect not reply.contains("never tried")
  expect reply.contains("only tried \"go to the green\" in the High Street in other circumstances.")
}

const to_garden = "{to_green}; open gate; garden"

test "in the garden, \"get the ball\" feeds Duchess first once he knows to" {
  var session = Session.new()
  type_into(edit session, "{to_garden}; feed duchess; take the ball; whistle; get to the garden")
  expect type_into(edit session, "get the ball").starts_with(
    """
      Norris shuts his eyes, and falls back on morning 1. 'I paid tribute to Duchess, and stole
      Duchess's ball. So here I am, with the ball.
      """.replace("\n", " ")
  )
  status = "[Morning 2, 8:10, the garden, 1 biscuit]"
  expect type_into(edit session, "steps")
    == "His last shortcut was the same as typing: give Duchess a biscuit take the ball {status}"
  expect type_into(edit session, "get the ball")
    == "'I am with the ball,' says Norris. 'This is it. This is what it's like.' {status}"
}

test "a first \"get the ball\" is a single step, and \"take the ball\" always is" {
  var session = Session.new()
  expect type_into(edit session, "{to_garden}; feed duchess; get the ball")
    .starts_with("The ball goes into the mailbag.")
  expect type_into(edit session, "whistle; get to the garden; take the ball")
    .contains("Cornered by Duchess")
}

test "\"get\" takes any way that he knows to a thing, wherever he is, and \"take\" never does" {
  set_time_limit(120s)
  steps = to_porch.replace("get the", "take the").split(';').map(step => "{step}")
  var session = Session.new()
  type_into(edit session, (steps[..each(0..=steps.size)] + ["whistle"]).join(";"))
  for step in steps {
    type_into(edit session, step)
    reach = Reach(session.game.memory, session.game.now)
    for thing in Thing.all {
      var getting = copy session, taking = copy session
      _ = obey_line(edit getting, "get {thing.title}")
      _ = obey_line(edit taking, "take {thing.title}")
      grabbed = tried(session.game, :pick_up(thing)).0
      expect taking.game == grabbed and taking.last_goal is none

      goal = [Condition.so(thing.is_carried)]
      if reach.route(goal) is some(route) {
        var skipping = copy session.game
        _ = shortcut.follow(edit skipping, route)
        expect getting.game == skipping and getting.last_goal == goal
      } else {
        expect getting.game == grabbed
      }
    }
  }
}

test "if waiting where he's asked to be would do, that's the experiment that he names" {
  var session = Session.new()
  expect type_into(edit session, "wait; street; get to the street at 8:20")
    == """
      'Not from here. From a fresh morning I could do it by 8:20. Mind you, I've never tried "wait" in
      the High Street.' ("whistle" gives this one up, and then "again" asks again.) [Morning 1, 8:03,
      the High Street, 3 biscuits]
      """.replace("\n", " ")

  session = Session.new()
  expect type_into(edit session, "street; whistle; get to the street at 8:20")
    == """
      'I can be in the High Street at 8:02, but I don't know how to do it at 8:20. Mind you, I've
      never tried "wait" in the High Street.' [Morning 2, 8:00, the post office, 3 biscuits]
      """.replace("\n", " ")
}

test "he suggests waiting with Major there, if he has only waited during his breakfast" {
  var session = Session.new()
  type_into(edit session, "wait until 8:18; street; wait; whistle; street")
  expect type_into(edit session, "get to the street at 8:10").contains(
    "8:10. Mind you, I've only tried \"wait\" in the High Street in other circumstances.'"
  )
}

test "a step that he repeats takes one clause" {
  var session = Session.new()
  expect type_into(edit session, "street; pat major; whistle; get to the street at 8:15").contains(
    "'I trudged to the High Street, and read Major's disc 13 times running (that's 14 times now). So"
  )
  expect type_into(edit session, "get to the street at 8:17")
    .contains("'I read Major's disc twice running (that's 16 times now). So here I am")
  expect obey_line(edit session, "steps").filter(line => line.starts_with("  "))
    == ["  pat Major", "  pat Major"]
}

test "walking up and down names each place once" {
  var session = Session.new()
  expect type_into(edit session, "street; office; whistle; get to the post office at 8:12")
    .contains("'I trudged to the post office by way of the High Street and the post office. So")
}

test "on the bridge, \"the dachshund\" could be either of them" {
  var session = Session.new()
  type_into(edit session, "{to_green}; lane; bridge")
  before = copy session
  expect type_into(edit session, each("feed the dachshund", "pat the dachshund")) fails Puzzled {
    message: "Say which: Salt or Pepper.",
  }

  expect session == before
}

test "looking at the map or the docket shows it, and looking at the bridge shows the scene" {
  var session = Session.new()
  type_into(edit session, "{to_green}; lane; bridge")
  expect type_into(edit session, "look at the map")
    .starts_with("Where he has been, and where the ways lead.")
  expect type_into(edit session, "examine the docket")
    .starts_with("He has the letter and 2 biscuits. The docket says: COLLECT one sausage")
  expect type_into(edit session, "look at the bridge").starts_with("THE BRIDGE A packhorse bridge")
}

test "he repeats what he's to be without with an \"or\"" {
  var session = Session.new()
  expect type_into(
    edit session,
    "street; whistle; get to the street without the ball or the sausage",
  ).contains("So here I am, in the High Street without the ball or the sausage. I used to")
}

// Each circumstance that says where somebody or something is, and what there is to see if it's so.
table Whereabouts | phrase: Str                 | place: Place | seen: Str {
  ball_lying      | "with the ball on the lawn" | :garden      | "ball lies on the lawn"
  tiny_in_yard    | "with Tiny in the yard"     | :alley       | "Tiny is in the coal yard"
  tiny_in_alley   | "with Tiny in the alley"    | :alley       | "is lying in the alley"
  rocket_about    | "with Rocket about"         | :green       | "Rocket the greyhound is a streak"
  admiral_afloat  | "with Admiral swimming"     | :towpath     | "a wake is gaining"
  admiral_ashore  | "with Admiral ashore"       | :towpath     | "stands on the middle stone"
  sheep_loose     | "with the sheep loose"      | :lane        | "full of sheep"
  sheep_in        | "with the sheep in"         | :farm        | "gazing at forty sheep"
}

// Whether he'd say that he's in this situation already.
fn would_say(now: Situation, request: Str) -> Bool {
  :play(:skip_to(goal)) = Session.new().read("get {request}") else panic("it's a request")
  Reach(Memory.new(), now).best(goal) is not none
}

test "he says that somebody is somewhere just when the scene there would" (now: Situation) {
  for whereabouts in Whereabouts.all {
    sights = scenery.in_view(Situation { ..now, place: whereabouts.place })
    expect would_say(now, whereabouts.phrase)
      == sights.any(sight => sight.text.contains(whereabouts.seen))
  }
}

test "Rocket is neither about nor gone until 8:28, and denying one asks for the other" {
  has_run_off = each(false, true)
  var now = Situation { ..dawn(), minute: each(480..=540) }
  now.facts[Int(Fact.rocket_gone)] = has_run_off
  for request in ["with Rocket about", "without Rocket gone"] {
    expect would_say(now, request) == (508 <= now.minute <= 519 and not has_run_off)
  }

  for request in ["with Rocket gone", "without Rocket about"] {
    expect would_say(now, request) == (now.minute >= 520 or has_run_off)
  }
}
