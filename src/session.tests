// Orders as a player types them, and their replies.
import ./command { Question }
import ./memory { Memory }
import ./names { Fact, Place }
import ./orders/walks { to_green, to_porch }
import ./playing { obey_line, type_into }
import ./words { Puzzled }

test "a long wait ends when the morning does" {
  var session = Session.new()
  expect type_into(edit session, "wait 9223372036854775807").contains("Cornered by Vesper")
  expect session.game.now == dawn() and session.game.memory.morning == 2
}

test "a wait tells what changes meanwhile" {
  var session = Session.new()
  reply = type_into(edit session, "{to_green}; wait until 8:45")
  expect reply.contains("8:28. Rocket") and reply.contains("8:40. The greyhound has been led home")
}

test "a walk that runs past nine is finished before Vesper comes, and so can be reused" {
  var session = Session.new()
  expect type_into(edit session, "wait until 8:59; street")
    .starts_with("He gets as far as the High Street. But nine")
  expect session.game.now == dawn() and session.game.memory.places.has(:street)
  expect type_into(edit session, "get to the street").contains("hang on.' Pickle")
}

test "handing over the sausage takes no time, so it wins even on the stroke of nine" {
  var session = Session.new()
  type_into(edit session, "{to_porch}; wait until nine")
  expect not session.is_won and session.game.now.minute == 540
  reply = type_into(edit session, "deliver the sausage")
  expect reply.contains("Delivered, on morning 1") and reply.ends_with("there's always Wednesday.")
  expect session.is_won
}

table heading(question: Question) -> Str {
  :look  => "THE CHURCH"
  :bag   => "He has the sausage, the lavender and 0 biscuits."
  :notes => "What he has learned."
  :dogs  => "  Pickle the terrier"
  :map   => "Where he has been"
  :steps => "His last shortcut"
  :help  => "Things to do"
}

test "each question gets its own answer, which fits the screen" {
  question = each(Question.all)
  var session = Session.new()
  type_into(edit session, "{to_porch}; whistle; get to the church with the sausage; again; again")
  lines = obey_line(edit session, question.name)
  expect lines[0].starts_with(heading(question))
  expect lines.all(line => line.char_count() <= 78)
}

test "\"the dog\" is the one that's there now" {
  var session = Session.new()
  expect type_into(edit session, "street; feed the dog") fails Puzzled {
    message: "Say which: Pickle or Major.",
  }

  expect type_into(edit session, "wait until 8:20; feed the dog").starts_with("Pickle inspects")
}

const to_garden = "{to_green}; open gate; garden"

test "in the garden, \"get the ball\" feeds Duchess first once he knows to" {
  var session = Session.new()
  type_into(edit session, "{to_garden}; feed duchess; take the ball; whistle; get to the garden")
  expect type_into(edit session, "get the ball").starts_with(
    """
      Norris shuts his eyes, and falls back on morning 1. 'I paid tribute to Duchess, and stole
      Duchess's ball. So here I am, with the ball.
      """.replace("\n", " ")
  )
  status = "[Morning 2, 8:10, the garden, 1 biscuit]"
  expect type_into(edit session, "steps")
    == "His last shortcut was the same as typing: give Duchess a biscuit take the ball {status}"
  expect type_into(edit session, "get the ball")
    == "'I am with the ball,' says Norris. 'This is it. This is what it's like.' {status}"
}

test "a first \"get the ball\" is a single step, and \"take the ball\" always is" {
  var session = Session.new()
  expect type_into(edit session, "{to_garden}; feed duchess; get the ball")
    .starts_with("The ball goes into the mailbag.")
  expect type_into(edit session, "whistle; get to the garden; take the ball")
    .contains("Cornered by Duchess")
}

test "\"get\" takes any way that he knows to a thing, wherever he is, and \"take\" never does" {
  set_time_limit(120s)
  steps = to_porch.replace("get the", "take the").split(';').map(step => "{step}")
  var session = Session.new()
  type_into(edit session, (steps[..each(0..=steps.size)] + ["whistle"]).join(";"))
  for step in steps {
    type_into(edit session, step)
    reach = Reach(session.game.memory, session.game.now)
    for thing in Thing.all {
      var getting = copy session, taking = copy session
      _ = obey_line(edit getting, "get {thing.title}")
      _ = obey_line(edit taking, "take {thing.title}")
      grabbed = tried(session.game, :pick_up(thing)).0
      expect taking.game == grabbed and taking.last_goal is none

      goal = [Condition.so(thing.is_carried)]
      if reach.route(goal) is some(route) {
        var skipping = copy session.game
        _ = shortcut.follow(edit skipping, route)
        expect getting.game == skipping and getting.last_goal == goal
      } else {
        expect getting.game == grabbed
      }
    }
  }
}

test "on the bridge, \"the dachshund\" could be either of them" {
  var session = Session.new()
  type_into(edit session, "{to_green}; lane; bridge")
  before = copy session
  expect type_into(edit session, each("feed the dachshund", "pat the dachshund")) fails Puzzled {
    message: "Say which: Salt or Pepper.",
  }

  expect session == before
}

test "looking at the map or the docket shows it, and looking at the bridge shows the scene" {
  var session = Session.new()
  type_into(edit session, "{to_green}; lane; bridge")
  expect type_into(edit session, "look at the map")
    .starts_with("Where he has been, and where the ways lead.")
  expect type_into(edit session, "examine the docket")
    .starts_with("He has the letter and 2 biscuits. The docket says: COLLECT one sausage")
  expect type_into(edit session, "look at the bridge").starts_with("THE BRIDGE A packhorse bridge")
}

// Each circumstance that says where somebody or something is, and what there is to see if it's so.
table Whereabouts | phrase: Str                 | place: Place | seen: Str {
  ball_lying      | "with the ball on the lawn" | :garden      | "ball lies on the lawn"
  tiny_in_yard    | "with Tiny in the yard"     | :alley       | "Tiny is in the coal yard"
  tiny_in_alley   | "with Tiny in the alley"    | :alley       | "is lying in the alley"
  rocket_about    | "with Rocket about"         | :green       | "Rocket the greyhound is a streak"
  admiral_afloat  | "with Admiral swimming"     | :towpath     | "a wake is gaining"
  admiral_ashore  | "with Admiral ashore"       | :towpath     | "stands on the middle stone"
  sheep_loose     | "with the sheep loose"      | :lane        | "full of sheep"
  sheep_in        | "with the sheep in"         | :farm        | "gazing at forty sheep"
}

// Whether he'd say that he's in this situation already.
fn would_say(now: Situation, request: Str) -> Bool {
  :play(:skip_to(goal)) = Session.new().read("get {request}") else panic("it's a request")
  Reach(Memory.new(), now).best(goal) is not none
}

test "he says that somebody is somewhere just when the scene there would" (now: Situation) {
  for whereabouts in Whereabouts.all {
    sights = scenery.in_view(Situation { ..now, place: whereabouts.place })
    expect would_say(now, whereabouts.phrase)
      == sights.any(sight => sight.text.contains(whereabouts.seen))
  }
}

test "Rocket is neither about nor gone until 8:28, and denying one asks for the other" {
  has_run_off = each(false, true)
  var now = Situation { ..dawn(), minute: each(480..=540) }
  now.facts[Int(Fact.rocket_gone)] = has_run_off
  for request in ["with Rocket about", "without Rocket gone"] {
    expect would_say(now, request) == (508 <= now.minute <= 519 and not has_run_off)
  }

  for request in ["with Rocket gone", "without Rocket about"] {
    expect would_say(now, request) == (now.minute >= 520 or has_run_off)
  }
}
