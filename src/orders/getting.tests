// When "get" and "take" are a single step, and when they are a shortcut.
import /src/names { Thing }
import /src/planner { Reach }
import /src/playing { obey_line, type_into }
import /src/session { Session }
import /src/shortcut { tried }
import /src/situation { Condition }
import ./walks { to_green, to_porch }

const to_garden = "{to_green}; open gate; garden"

test "in the garden, \"get the ball\" feeds Duchess first once he knows to" {
  var session = Session.new()
  type_into(edit session, "{to_garden}; feed duchess; take the ball; whistle; get to the garden")
  expect type_into(edit session, "get the ball").starts_with(
    """
      Norris shuts his eyes, and falls back on morning 1. 'I paid tribute to Duchess, and stole
      Duchess's ball. So here I am, with the ball.
      """.replace("\n", " ")
  )
  status = "[Morning 2, 8:10, the garden, 1 biscuit]"
  expect type_into(edit session, "steps")
    == "His last shortcut was the same as typing: give Duchess a biscuit take the ball {status}"
  expect type_into(edit session, "get the ball")
    == "'I am with the ball,' says Norris. 'This is it. This is what it's like.' {status}"
}

test "a first \"get the ball\" is a single step, and \"take the ball\" always is" {
  var session = Session.new()
  expect type_into(edit session, "{to_garden}; feed duchess; get the ball")
    .starts_with("The ball goes into the mailbag.")
  expect type_into(edit session, "whistle; get to the garden; take the ball")
    .contains("Cornered by Duchess")
}

test "\"get\" takes any way that he knows to a thing, wherever he is, and \"take\" never does" {
  set_time_limit(120s)
  steps = to_porch.replace("get the", "take the").split(';').map(step => "{step}")
  var session = Session.new()
  type_into(edit session, (steps[..each(0..=steps.size)] + ["whistle"]).join(";"))
  for step in steps {
    type_into(edit session, step)
    reach = Reach(session.game.memory, session.game.now)
    for thing in Thing.all {
      var getting = copy session, taking = copy session
      _ = obey_line(edit getting, "get {thing.title}")
      _ = obey_line(edit taking, "take {thing.title}")
      grabbed = tried(session.game, :pick_up(thing)).0
      expect taking.game == grabbed and taking.last_goal is none

      goal = [Condition.so(thing.is_carried)]
      if reach.route(goal) is some(route) {
        var skipping = copy session.game
        _ = shortcut.follow(edit skipping, route)
        expect getting.game == skipping and getting.last_goal == goal
      } else {
        expect getting.game == grabbed
      }
    }
  }
}
