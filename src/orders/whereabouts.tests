// What it means to ask for somebody or something to be somewhere, such as "Rocket about".
import /src/memory { Memory }
import /src/names { Fact, Place }
import /src/planner { Reach }
import /src/session { Session }
import /src/situation { Situation, dawn }
import /src/village/scenery

// Each circumstance that says where somebody or something is, and what there is to see if it's so.
table Whereabouts | phrase: Str                 | place: Place | seen: Str {
  ball_lying      | "with the ball on the lawn" | :garden      | "ball lies on the lawn"
  tiny_in_yard    | "with Tiny in the yard"     | :alley       | "Tiny is in the coal yard"
  tiny_in_alley   | "with Tiny in the alley"    | :alley       | "is lying in the alley"
  rocket_about    | "with Rocket about"         | :green       | "Rocket the greyhound is a streak"
  admiral_afloat  | "with Admiral swimming"     | :towpath     | "a wake is gaining"
  admiral_ashore  | "with Admiral ashore"       | :towpath     | "stands on the middle stone"
  sheep_loose     | "with the sheep loose"      | :lane        | "full of sheep"
  sheep_in        | "with the sheep in"         | :farm        | "gazing at forty sheep"
}

// Whether he'd say that he's in this situation already.
fn would_say(now: Situation, request: Str) -> Bool {
  :play(:skip_to(goal)) = Session.new().read("get {request}") else panic("it's a request")
  Reach(Memory.new(), now).best(goal) is not none
}

test "he says that somebody is somewhere just when the scene there would" (now: Situation) {
  for whereabouts in Whereabouts.all {
    sights = scenery.in_view(Situation { ..now, place: whereabouts.place })
    expect would_say(now, whereabouts.phrase)
      == sights.any(sight => sight.text.contains(whereabouts.seen))
  }
}

test "Rocket is neither about nor gone until 8:28, and denying one asks for the other" {
  has_run_off = each(false, true)
  var now = Situation { ..dawn(), minute: each(480..=540) }
  now.facts[Int(Fact.rocket_gone)] = has_run_off
  for request in ["with Rocket about", "without Rocket gone"] {
    expect would_say(now, request) == (508 <= now.minute <= 519 and not has_run_off)
  }

  for request in ["with Rocket gone", "without Rocket about"] {
    expect would_say(now, request) == (now.minute >= 520 or has_run_off)
  }
}
