// Requests that he knows no route for: his excuses, and his hints.
import /src/playing { type_into }
import /src/session { Session }
import /src/situation { dawn }
import ./walks { to_church, to_green }

table Impossible | request: Str                          | excuse: Str {
  never_been     | "get to the farm with the ball"       | "to end up in the farmyard, or with the ball."
  too_late       | "get to the church by 8:20"           | "From a fresh morning I could do it by 8:19."
  too_soon       | "get to the church by 8:10"           | "at 8:25, but I don't know how to do it by 8:10."
  no_time        | "get to 7:30"                         | "I don't know how to be anywhere at 7:30."
  not_both       | "get to the church with two biscuits" | "nothing that's worked so far adds up to both."
  not_all        | "get to the church, Salt unfed, Pickle fed, 3 biscuits" | "I can do any one of those."
  spent          | "get three biscuits at 8:01"          | "could be with 3 biscuits at 8:00, but I don't know how"
}

test "a request that he can't meet is explained, and costs nothing" {
  impossible = each(Impossible.all)
  var session = Session.new()
  type_into(edit session, "{to_green}; {to_church}; whistle; street; feed pickle; wait 6")
  before = copy session.game
  expect type_into(edit session, impossible.request).contains(impossible.excuse)
  expect session.game == before
}

test "he points out a walk that he has only made the other way, but won't take it unasked" {
  var session = Session.new()
  type_into(edit session, "{to_green}; open gate; garden; post letter; green; whistle")
  type_into(edit session, "street; wait until 8:20; butchers; take sausage; whistle")
  expect type_into(edit session, "get the sausage and the lavender")
    .contains("I've never tried \"go to the High Street\" on the green.")
  expect session.game.now == dawn()

  type_into(edit session, "get to the green with the lavender; street")
  type_into(edit session, "get the sausage and the lavender")
  expect session.game.now.is_so(:has_sausage) and session.game.now.is_so(:has_lavender)
}

test "he doesn't deny the walk that he made a moment ago" {
  var session = Session.new()
  type_into(edit session, "{to_green}; street; whistle")
  reply = type_into(edit session, "get to the green with three biscuits")
  expect not reply.contains("never tried")
  expect reply.contains("only tried \"go to the green\" in the High Street in other circumstances.")
}

test "if waiting where he's asked to be would do, that's the experiment that he names" {
  var session = Session.new()
  expect type_into(edit session, "wait; street; get to the street at 8:20")
    == """
      'Not from here. From a fresh morning I could do it by 8:20. Mind you, I've never tried "wait" in
      the High Street.' ("whistle" gives this one up, and then "again" asks again.) [Morning 1, 8:03,
      the High Street, 3 biscuits]
      """.replace("\n", " ")

  session = Session.new()
  expect type_into(edit session, "street; whistle; get to the street at 8:20")
    == """
      'I can be in the High Street at 8:02, but I don't know how to do it at 8:20. Mind you, I've
      never tried "wait" in the High Street.' [Morning 2, 8:00, the post office, 3 biscuits]
      """.replace("\n", " ")
}

test "he suggests waiting with Major there, if he has only waited during his breakfast" {
  var session = Session.new()
  type_into(edit session, "wait until 8:18; street; wait; whistle; street")
  expect type_into(edit session, "get to the street at 8:10").contains(
    "8:10. Mind you, I've only tried \"wait\" in the High Street in other circumstances.'"
  )
}
