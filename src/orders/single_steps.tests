// Typed steps: waiting, the end of the morning, and which dog is meant.
import /src/playing { type_into }
import /src/session { Session }
import /src/situation { dawn }
import /src/words { Puzzled }
import ./walks { to_green, to_porch }

test "a wait tells what changes meanwhile" {
  var session = Session.new()
  reply = type_into(edit session, "{to_green}; wait until 8:45")
  expect reply.contains("8:28. Rocket") and reply.contains("8:40. The greyhound has been led home")
}

test "a long wait ends when the morning does" {
  var session = Session.new()
  expect type_into(edit session, "wait 9223372036854775807").contains("Cornered by Vesper")
  expect session.game.now == dawn() and session.game.memory.morning == 2
}

test "a walk that runs past nine is finished before Vesper comes, and so can be reused" {
  var session = Session.new()
  expect type_into(edit session, "wait until 8:59; street")
    .starts_with("He gets as far as the High Street. But nine")
  expect session.game.now == dawn() and session.game.memory.places.has(:street)
  expect type_into(edit session, "get to the street").contains("hang on.' Pickle")
}

test "handing over the sausage takes no time, so it wins even on the stroke of nine" {
  var session = Session.new()
  type_into(edit session, "{to_porch}; wait until nine")
  expect not session.is_won and session.game.now.minute == 540
  reply = type_into(edit session, "deliver the sausage")
  expect reply.contains("Delivered, on morning 1") and reply.ends_with("there's always Wednesday.")
  expect session.is_won
}

test "\"the dog\" is the one that's there now" {
  var session = Session.new()
  expect type_into(edit session, "street; feed the dog") fails Puzzled {
    message: "Say which: Pickle or Major.",
  }

  expect type_into(edit session, "wait until 8:20; feed the dog").starts_with("Pickle inspects")
}

test "on the bridge, \"the dachshund\" could be either of them" {
  var session = Session.new()
  type_into(edit session, "{to_green}; lane; bridge")
  before = copy session
  expect type_into(edit session, each("feed the dachshund", "pat the dachshund")) fails Puzzled {
    message: "Say which: Salt or Pepper.",
  }

  expect session == before
}
